// The shopping list, and the tables to build from.
import icons { Icon }
import extra/data_table { Column, column }
import widgets/tabs
import widgets/toasts
import ../rules/fence { Fence }
import ../rules/shopping
import ../rules/units
import ./schedule_tables { PanelTable, PostTable, RunTable }
import ./whole_table { WholeTable }

table Topic | label: Str {
  shopping  | "Shopping list"
  posts     | "Posts"
  panels    | "Panels"
  runs      | "Runs"
}

pub view Lists(built: Fence) {
  var topic = Topic.shopping

  <section class="sheet lists" aria-label="What to buy and build">
    <header>
      <h2>"What to buy and build"</h2>
      <button
        class="ghost small"
        disabled={built.runs.is_empty()}
        on.click={copy_list(shopping.as_text(built))}
      >
        <Icon name={icons.clipboard}/>"Copy list"
      </button>
    </header>
    <tabs.Tabs
      id="lists"
      aria-label="Lists"
      items={Topic.all}
      selected={@topic}
      on.select={@topic = value}
    >
      view label(item) { {item.label} }
    </tabs.Tabs>
    <tabs.Panel id="lists">
      // They're all drawn, so that a printout has them all.
      for item in Topic.all {
        <div class="topic topic-{item.name}" class.print-only={item != @topic}>
          <h3 class="print-only">{item.label}</h3>
          match item {
            :shopping => <ShoppingTable built={built}/>
            :posts => <PostTable built={built}/>
            :panels => <PanelTable built={built}/>
            :runs => <RunTable built={built}/>
          }
        </div>
      }
    </tabs.Panel>
  </section>
}

view ShoppingTable(built: Fence) {
  live typed = built.plan.settings.prices
  live columns = shopping_columns(not @typed.is_blank())
  live items = shopping.list(built)
  live rows = data_table.table(@items, item => item.name, @columns, is_paged: false)

  <WholeTable
    table={@rows}
    label="Things to buy"
    empty="There's nothing to buy until you draw a fence."
  >
    view cell(item, field) {
      match field {
        "name" => <Wrapped text={item.name}/>
        "note" => <Wrapped text={item.note}/>
        else => "{@rows.cell_text(item, field)}"
      }
    }
  </WholeTable>
  if shopping.bottom_line(@items, @typed) is some(line) { <p class="bottom-line">{line}</p> }
}

// Keeps each number on the same line as its unit.
view Wrapped(text: Str) {
  <span>
    for i, part in units.unbreakable_parts(text) key i {
      if i > 0 { " " }
      if part.has(' ') { <span class="measurement">{part}</span> } else { {part} }
    }
  </span>
}

// The names wrap to make room for the costs, which a narrow window or a printout would cut off.
fn shopping_columns(has_prices: Bool) -> List<Column> {
  count = column("count", "How many", sortable: false, width: 120, cell_class: "card-top")
  note = column("note", "Notes", sortable: false, cell_class: "wrap")
  if not has_prices {
    return [column("name", "Item", sortable: false, width: 310), count, note]
  }

  name = column("name", "Item", sortable: false, width: 180, cell_class: "wrap")
  [name, count, note, column("cost", "Cost", sortable: false, width: 120, numeric: true)]
}

action copy_list(text: Text) {
  skip if running

  if await Clipboard.write(text) {
    toasts.show("The shopping list is copied.", kind: :success)
  } else {
    toasts.show("This browser wouldn't copy the list.", kind: :error)
  }
}

pub view Totals(built: Fence) {
  <dl class="totals">
    <div><dt>"Fence"</dt><dd>{built.plan.units.long(built.length())}</dd></div>
    <div><dt>"Posts"</dt><dd>"{built.posts.size}"</dd></div>
    <div><dt>"Panels"</dt><dd>"{shopping.panel_count(built)}"</dd></div>
    <div><dt>"Concrete"</dt><dd>{shopping.bags(built).with_noun("bag")}</dd></div>
  </dl>
}
