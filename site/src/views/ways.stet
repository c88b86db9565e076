// The ways to close the gaps under panels, side by side.
import extra/data_table { column }
import ../rules/comparison { Outcome, Way }
import ../state/workspace
import ./whole_table { WholeTable }

pub view Ways(outcomes: List<Outcome>) {
  live columns = [
    column("way", "Way", sortable: false, width: 260),
    column("gaps", "Gaps left", sortable: false),
    column("posts", "Posts", sortable: false),
    column("total", "Total", sortable: false, numeric: true),
  ]
  live rows = data_table.table(outcomes, it => it.way.name, @columns, is_paged: false)
  live best = comparison.best(outcomes)

  <section class="sheet ways" aria-label="Ways to close the gaps">
    <header><h2>"Ways to close the gaps"</h2></header>
    <div class="topic">
      <WholeTable table={@rows} label="Each way">
        view cell(row, field) {
          match field {
            "way" => <Choice way={row.way} is_best={@best == row.way}/>
            "total" if row.total is none => "–"
            else => "{@rows.cell_text(row, field)}"
          }
        }
      </WholeTable>
      <p>
        if @best is none {
          "A way has a total once all that it needs has a price."
        } else {
          "The best way leaves the fewest gaps, and then costs the least."
        }
      </p>
    </div>
  </section>
}

view Choice(way: Way, is_best: Bool) {
  is_used = way.is_used_by(workspace.settled.plan)

  <span class="choice">
    <button
      class="small"
      aria-pressed={is_used}
      on.click={workspace.change(it => it = way.apply(it))}
    >
      {way.label}
    </button>
    if is_used { <span class="badge">"In use"</span> }
    if is_best { <span class="badge success">"Best"</span> }
  </span>
}
