import fields { Fields }
import extra/data_table { Table, TableRow }

// A table that always draws all its rows. By itself, a long data table draws only those that are in
// view, and so a printout would miss the rest.
pub view WholeTable<T: Fields + Owned + Copy>(
  table: data_table.table<T>,
  label: Str,
  empty: Str = "",
  cards: Bool = true,
  cell: view(T, Text),
) {
  <Table table={table} label={label} empty={empty} cards={cards}>
    view body() {
      for index, row in table.page key row.id {
        <TableRow table={table} index={index} row={row} cell={cell}/>
      }
    }
  </Table>
}
