// The rows of the tables that someone takes into the yard to build the fence. Each row's `index` is
// its position along the fence.
import fields { Fields }
import ./boards
import ./fence { Fence, Post }
import ./shopping

pub data PostRow {
  index: Int,
  role: Text,
  mark: Int,
  length: Int,
  depth: Int,
  above_ground: Int,
  to_buy: Int,
}

pub data PanelRow { index: Int, width: Int, cut_off: Int, step: Int, gap: Int, boards: Int }
pub data RunRow { index: Int, bays: Int, posts: Int, gates: Int, length: Int }

pub PostRow is Fields
pub PanelRow is Fields
pub RunRow is Fields

pub spec fn PostRow.is_for(self, post: Post) -> Bool {
  @mark == post.mark
    and @depth == post.upright.ground - post.upright.foot
    and @above_ground == post.upright.top - post.upright.ground
    and @length == @depth + @above_ground
    and @length <= @to_buy
}

pub fn posts(built: Fence) -> List<PostRow> {
  // Each post has one row, and is cut from stock that's long enough.
  claim result.size == built.posts.size
  claim every i, post in built.posts { result[i].index == i and result[i].is_for(post) }

  List.filled_by(built.posts.size, index => {
    upright = built.posts[index].upright
    PostRow {
      index,
      role: role(built, index),
      mark: built.posts[index].mark,
      length: upright.length(),
      depth: upright.depth(),
      above_ground: upright.top - upright.ground,
      to_buy: shopping.length_to_buy(built.plan.units, upright.length()),
    }
  })
}

fn role(built: Fence, index: Int) -> Str {
  post = built.posts[index]
  if built.corner_at(post) is not none { return "Corner" }
  if built.pin_at(post) is not none { return "Pinned" }
  if built.gate_at(index) is not none { "Gate" } else { "Line" }
}

pub fn panels(built: Fence) -> List<PanelRow> {
  // Each bay has one row, and a panel that's trimmed as the row says just fills it.
  claim result.map(row => row.width)
    == built.spans.filter(span => not span.opening.is_gate).map(span => span.opening.width)
  claim every row in result {
    row.cut_off >= 0 and row.width + row.cut_off == built.plan.settings.panel_width
  }

  claim every row in result {
    built.spans.get(row.index) is some(span)
      and not span.opening.is_gate
      and row.width == span.opening.width
      and row.gap == span.level.gap()
      and row.boards == boards.boards_under(built, row.index)
  }

  claim every i in 1..result.size { result[i - 1].index < result[i].index }

  var rows = List<PanelRow>()
  for index, span in built.spans {
    if span.opening.is_gate { continue }
    prove span.opening.width <= built.plan.settings.panel_width
    rows.push(PanelRow {
      index,
      width: span.opening.width,
      cut_off: built.plan.settings.panel_width - span.opening.width,
      step: step_up_to(built, index),
      gap: span.level.gap(),
      boards: boards.boards_under(built, index),
    })
  }

  rows
}

// Returns how much higher a span hangs than the one before it.
fn step_up_to(built: Fence, index: Int) -> Int {
  if index == 0 and not built.plan.is_closed { return 0 }
  before = built.spans[(index - 1).floor_mod(built.spans.size)]
  built.spans[index].level.bottom - before.level.bottom
}

pub fn runs(built: Fence) -> List<RunRow> {
  // The sum that's shown to the person is exact.
  claim result.size == built.plan.run_count()
  claim every i, row in result { row.index == i }
  claim every row in result {
    row.bays + row.posts + row.gates == row.length == built.plan.line(row.index).length()
  }

  List.filled_by(built.runs.size, index => {
    openings = built.runs[index].openings
    RunRow {
      index,
      bays: openings.sum(it => if it.is_gate { 0 } else { it.width }),
      posts: openings.size * built.plan.settings.post_width,
      gates: openings.sum(it => if it.is_gate { it.width } else { 0 }),
      length: built.runs[index].length,
    }
  })
}
