// A table each for the posts, the panels and the runs.
import extra/data_table { column }
import ../rules/fence { Fence }
import ../rules/plan { corner_name }
import ../rules/schedules { PanelRow, PostRow, RunRow }
import ./whole_table { WholeTable }

pub view PostTable(built: Fence) {
  live columns = [
    column("index", "Post"),
    column("role", "Kind"),
    column("mark", "Center is at"),
    column("length", "Length"),
    column("depth", "In the ground"),
    column("above_ground", "Above it"),
    column("to_buy", "Cut from"),
  ]
  live rows =
    data_table.table(schedules.posts(built), row => "{row.index}", @columns, is_paged: false)

  <WholeTable table={@rows} label="Each post" empty="There are no posts yet." cards={false}>
    view cell(row, field) { {post_cell(built, row, field)} }
  </WholeTable>
  <p>
    "Each post reaches the top of its higher panel, and has at least a third of its length buried."
  </p>
}

fn post_cell(built: Fence, row: PostRow, field: Str) -> Text {
  system = built.plan.units
  match field {
    "role" => row.role
    "mark" if row.mark == 0 => "–"
    "mark" => "{system.long(row.mark)} from {corner_name(built.posts[row.index].run)}"
    "length" => system.long(row.length)
    "depth" => system.long(row.depth)
    "above_ground" => system.long(row.above_ground)
    "to_buy" => system.long(row.to_buy)
    else => built.post_name(row.index)
  }
}

pub view PanelTable(built: Fence) {
  live columns = [
    column("index", "Panel"),
    column("width", "Width"),
    column("cut_off", "Trim off"),
    column("step", "Step"),
    column("gap", "Largest gap"),
    column("boards", "Gravel boards"),
  ]
  live rows =
    data_table.table(schedules.panels(built), row => "{row.index}", @columns, is_paged: false)

  <WholeTable table={@rows} label="Each panel" empty="There are no panels yet." cards={false}>
    view cell(row, field) { {panel_cell(built, row, field)} }
  </WholeTable>
  <p>"A step is from the panel or gate before. Gaps are measured before any boards go in."</p>
}

fn panel_cell(built: Fence, row: PanelRow, field: Str) -> Text {
  system = built.plan.units
  match field {
    "width" => system.long(row.width)
    "cut_off" => if row.cut_off == 0 { "–" } else { system.short(row.cut_off) }
    "step" if row.step == 0 => "–"
    "step" => "{system.short(row.step.abs())} {if row.step > 0 { "up" } else { "down" }}"
    "gap" => system.short(row.gap)
    "boards" => if row.boards == 0 { "–" } else { "{row.boards}" }
    else => built.span_name(row.index)
  }
}

pub view RunTable(built: Fence) {
  live columns = [
    column("index", "Run"),
    column("bays", "Bays"),
    column("posts", "+ Posts"),
    column("gates", "+ Gates"),
    column("length", "= Length"),
  ]
  live rows =
    data_table.table(schedules.runs(built), row => "{row.index}", @columns, is_paged: false)

  <WholeTable table={@rows} label="Each run" empty="There are no runs yet." cards={false}>
    view cell(row, field) { {run_cell(built, row, field)} }
  </WholeTable>
  <p>"A run is measured between the centers of its corner posts, so it includes half of each."</p>
}

fn run_cell(built: Fence, row: RunRow, field: Str) -> Text {
  system = built.plan.units
  match field {
    "bays" => system.long(row.bays)
    "posts" => system.long(row.posts)
    "gates" => system.long(row.gates)
    "length" => system.long(row.length)
    else => built.plan.run_name(row.index)
  }
}
