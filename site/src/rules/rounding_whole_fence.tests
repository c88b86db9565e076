// What round post marks do to a whole fence.
import ./example
import ./fence { Fence, Span }
import ./plan { Gate, Plan }
import ./problems
import ./random_yards { random_yard }
import ./sample_plans { falling_fence, new_yard, new_yard_in_feet, point, straight_fence }
import ./units { Units, foot }
import ./verdict { Verdict }

fn rounded(take draft: Plan) -> Fence {
  draft.settings.rounds_marks = true
  Fence.build(draft)
}

// Leaves out the corners.
fn marks(built: Fence) -> List<Int> {
  built.posts.filter(post => built.corner_at(post) is none).map(post => post.mark)
}

fn widths(built: Fence) -> List<Int> { built.spans.map(span => span.opening.width) }

test "even bays are rounded, and whole panels that are on round marks stay" {
  var draft = straight_fence()
  expect marks(Fence.build(draft)) == [1666, 3333, 5000, 6666, 8333]
  expect marks(rounded(draft)) == [1670, 3330, 5000, 6670, 8330]
  draft.settings.style = :whole_panels
  expect marks(each(Fence.build(draft), rounded(draft))) == [1930, 3860, 5790, 7720, 8860]
}

test "a post that's just halfway goes to the farther mark" {
  draft = new_yard([(0, 0, 0), (3010, 0, 0)])
  expect marks(Fence.build(draft)) == [1505] and marks(rounded(draft)) == [1510]
  expect widths(rounded(draft)) == [1410, 1400]
}

test "pins and gate posts stay, and the posts beyond are measured from the corner" {
  expect marks(rounded(Plan { ..straight_fence(), pins: [point(3204, 0)] }))
    == [1600, 3204, 4900, 6600, 8300]
  gates: List<Gate> = [Gate { run: 0, mark: 3003, width: 1000 }]
  expect marks(rounded(Plan { ..straight_fence(), gates })) == [1500, 3003, 4103, 5580, 7050, 8530]
}

test "each run is measured from its own first corner" {
  built = rounded(new_yard([(0, 0, 0), (5004, 0, 0), (5004, 5000, 0)]))
  expect built.posts.map(post => (post.run, post.mark))
    == [(0, 0), (0, 1670), (0, 3340), (1, 0), (1, 1670), (1, 3330), (1, 5000)]
}

test "in feet, posts go to the nearest half inch" {
  built = rounded(new_yard_in_feet([(0, 0, 0), (31 * foot, 0, 0)]))
  expect marks(built).map(mark => Units.imperial.long(mark))
    == [`6' 2½"`, `12' 5"`, `18' 7"`, `24' 9½"`]
  expect widths(built).map(width => Units.imperial.long(width))
    == [`5' 11"`, `5' 11"`, `5' 10½"`, `5' 11"`, `5' 11"`]
}

test "narrower bays are rounded too" {
  var draft = falling_fence(5)
  draft.settings.narrows_bays = true
  built = rounded(draft)
  expect marks(built) == [1430, 2860, 4290, 5710, 7140, 8570] and problems.find(built).is_empty()
}

test "a narrowed slope stays green with round marks" {
  var draft = new_yard([(0, 0, 1000), (15_000, 0, 0)])
  draft.settings.narrows_bays = true
  built = rounded(draft)
  expect Verdict.on(built) == :safe
  expect marks(built)
    == [1150, 2310, 3460, 4610, 5760, 6910, 8070, 9220, 10_380, 11_530, 12_690, 13_840]
}

test "a narrowed yard stays green with round marks, and has all its posts on whole centimeters" {
  corners = [(0, 0, 1800), (20_000, 0, 1800), (20_000, 15_000, 0), (0, 15_000, 0)]
  var draft = Plan { ..new_yard(corners), is_closed: true }
  draft.settings.narrows_bays = true
  built = rounded(draft)
  expect Verdict.on(built) == :safe
  expect built.posts.size == 66 and built.posts.all(post => post.mark % 10 == 0)
  expect built.posts.filter(post => post.run == 1).map(post => post.mark)[1..5]
    == [690, 1370, 2050, 2730]
}

// Returns the gaps with the usual spacing and with narrower bays, both rounded.
fn gaps_each_way(take draft: Plan) -> (Int, Int) {
  usual = problems.gap_count(rounded(draft))
  draft.settings.narrows_bays = true
  (usual, problems.gap_count(rounded(draft)))
}

// At their nearest marks, three of the four narrower bays would have a gap.
test "narrower bays that are only just safe aren't rounded into more gaps than they closed" {
  expect gaps_each_way(new_yard([(0, 0, 334), (2549, 0, 0)])) == (2, 0)
}

test "a narrower bay isn't rounded to under 400 mm" {
  var draft = new_yard([(0, 0, 357), (2507, 0, 0)])
  draft.settings.narrows_bays = true
  expect widths(rounded(draft)) == [400, 400, 400, 400, 407]
}

// The first post is spaced at 626, and at 630 its bay would have a gap.
test "a narrowed bay's post leaves its nearest mark if that would open a gap" {
  var draft = new_yard([(0, 0, 334), (2507, 0, 0)])
  draft.settings.narrows_bays = true
  expect problems.gap_count(Fence.build(draft)) == 0
  expect marks(rounded(draft)) == [620, 1250, 1880]
  expect gaps_each_way(new_yard([(0, 0, 334), (2507, 0, 0)])) == (2, 0)
}

type ShortRun = Int where 1000 <= it <= 6000
type Fall = Int where 0 <= it <= 900

test "with round marks, narrower bays still never leave more gaps" (
  length: ShortRun,
  fall: Fall,
  seed: u64,
) {
  (usual, narrower) =
    gaps_each_way(each(new_yard([(0, 0, fall), (length, 0, 0)]), random_yard(seed).draft))
  expect narrower <= usual
}

fn stretches(built: Fence) -> List<List<Span>> {
  var found = List<List<Span>>()
  for i, span in built.spans {
    if not built.is_free(i) { found.push([]) }
    found[found.size - 1].push(span)
  }

  found
}

test "a narrowed stretch gains no gap or sliver by rounding, and any other is rounded as usual" (
  length: ShortRun,
  fall: Fall,
  seed: u64,
) {
  var draft = each(new_yard([(0, 0, fall), (length, 0, 0)]), random_yard(seed).draft)
  (usual, usual_rounded) = (stretches(Fence.build(draft)), stretches(rounded(draft)))
  draft.settings.narrows_bays = true
  (before, after) = (stretches(Fence.build(draft)), stretches(rounded(draft)))
  (safe_gap, least) = (draft.settings.safe_gap, if draft.units == :metric { 400 } else { foot })
  for i, stretch in before {
    if stretch == usual[i] {
      expect after[i] == usual_rounded[i]
      continue
    }

    for bay, was in stretch {
      expect after[i][bay].opening.width >= least
      expect was.level.gap() > safe_gap or after[i][bay].level.gap() <= safe_gap
    }
  }
}

test "whole panels after a pin that's halfway between marks still fit" {
  var draft = Plan { ..straight_fence(), pins: [point(3205, 0)] }
  draft.settings.style = :whole_panels
  expect marks(rounded(draft)) == [1930, 3205, 5130, 7060, 8990]
}

test "the example's posts are all rounded, and still miss its trees" (system: Units) {
  built = rounded(example.yard(system))
  for i, post in built.posts {
    expect not built.is_in_roots(post)
    expect not built.is_free(i) or post.mark % system.tape_step == 0
  }
}

// The ground falls by 1 in 5, so the first bay, which gains 5 mm, gains 1 mm of gap.
test "a gap that rounding opens is reported" {
  var draft = new_yard([(0, 0, 602), (3010, 0, 0)])
  draft.settings.safe_gap = 311
  expect problems.find(Fence.build(draft)).is_empty()
  expect problems.find(rounded(draft)) == [:gap(0)]
}

test "rounding only moves the planner's posts, by under a mark, and never into roots" (
  seed: u64,
  narrows_bays: Bool,
) {
  var draft = random_yard(seed).draft
  draft.settings.narrows_bays = narrows_bays
  (before, after) = (Fence.build(draft), rounded(draft))
  step = if draft.units == :metric { 10 } else { 4 }
  expect after.posts.size == before.posts.size
  for i, was in before.posts {
    now = after.posts[i]
    expect now.run == was.run and (now.mark - was.mark).abs() < step
    expect now.mark == was.mark or (before.is_free(i) and now.mark % step == 0)
    expect before.is_in_roots(was) or not after.is_in_roots(now)
  }
}
