// Compares the ways to close the gaps under a fence's panels.
import fields { Fields }
import ./fence { Fence }
import ./plan { Plan }
import ./prices { Money }
import ./problems
import ./shopping

pub table Way   | label: Str      | uses_boards: Bool | narrows_bays: Bool {
  neither       | "Neither"       | false             | false
  boards        | "Boards"        | true              | false
  narrower_bays | "Narrower bays" | false             | true
  both          | "Both"          | true              | true
}

pub fn Way.apply(self, take draft: Plan) -> Plan {
  draft.settings.uses_boards = @uses_boards
  draft.settings.narrows_bays = @narrows_bays
  draft
}

pub fn Way.is_used_by(self, draft: Plan) -> Bool {
  draft.settings.uses_boards == @uses_boards and draft.settings.narrows_bays == @narrows_bays
}

// `gaps` counts all that would be reported, including those under gates.
pub data Outcome { way: Way, gaps: Int, posts: Int, total: Money? }

pub Outcome is Fields

fn Outcome.of(way: Way, built: Fence) -> Outcome {
  total = shopping.total(shopping.list(built))
  Outcome { way, gaps: problems.gap_count(built), posts: built.posts.size, total }
}

// Returns each way in order, or nothing if the usual spacing leaves no unsafe gap under a panel.
pub fn compare(built: Fence) -> List<Outcome> {
  usual = spaced(built, false)
  safe_gap = built.plan.settings.safe_gap
  if usual.spans.all(span => span.opening.is_gate or span.level.gap() <= safe_gap) { return [] }
  narrower = spaced(built, true)
  [
    Outcome.of(:neither, usual.with_boards(false)),
    Outcome.of(:boards, usual.with_boards(true)),
    Outcome.of(:narrower_bays, narrower.with_boards(false)),
    Outcome.of(:both, narrower.with_boards(true)),
  ]
}

fn spaced(built: Fence, narrows_bays: Bool) -> Fence {
  if built.plan.settings.narrows_bays == narrows_bays { return built }
  var draft = built.plan
  draft.settings.narrows_bays = narrows_bays
  Fence.build(draft) catch _ { panic("no plan is refused for how its bays are spaced") }
}

pub fn best(outcomes: [Outcome]) -> Way? {
  claim (result is none) == (outcomes.is_empty() or any it in outcomes { it.total is none })
  claim if result is some(way) {
    any i, it in outcomes {
      it.way == way and every j, other in outcomes {
        if j < i { it.beats(other) } else { not other.beats(it) }
      }
    }
  }

  if outcomes.any(it => it.total is none) { return none }
  outcomes.min_by(it => (it.gaps, it.total?.units else panic("each has a total")))?.way
}

pub spec fn Outcome.beats(self, other: Outcome) -> Bool {
  if @gaps != other.gaps { return @gaps < other.gaps }
  @total is some(ours) and other.total is some(theirs) and ours < theirs
}

// Says whether turning narrower bays on, with boards as they are, would leave fewer gaps reported.
pub fn would_narrowing_help(outcomes: [Outcome], draft: Plan) -> Bool {
  now = outcomes.first_where(it => it.way.is_used_by(draft)) else return false
  outcomes.any(it => {
    it.way.narrows_bays and it.way.uses_boards == now.way.uses_boards and it.gaps < now.gaps
  })
}
