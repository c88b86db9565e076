// What narrower bays do to a whole fence.
import ./fence { Fence }
import ./plan { Plan }
import ./problems
import ./random_yards { random_yard }
import ./sample_plans { falling_fence, new_yard_in_feet, point, spot, tree }
import ./shopping
import ./spacing { Style }
import ./units { foot, inch }
import ./verdict { Verdict }

fn narrowed(take draft: Plan) -> Fence {
  draft.settings.narrows_bays = true
  Fence.build(draft)
}

fn bays_and_gaps(built: Fence) -> (Int, Int) {
  (built.spans.size, problems.find(built).count(problem => problem is :gap(_)))
}

test "an even slope gets the fewest even bays that close its gaps, in either style" (style: Style) {
  (percent, bays, width) = each((5, 7, 1328), (10, 13, 669))
  var draft = falling_fence(percent)
  expect bays_and_gaps(Fence.build(draft)) == (6, 6)
  draft.settings.style = style
  built = narrowed(draft)
  expect bays_and_gaps(built) == (bays, 0) and built.plan.pins.is_empty()
  expect built.spans.all(span => width <= span.opening.width <= width + 1)
}

test "a slope that's too steep for any bay keeps its spacing, as level ground does" (style: Style) {
  expect bays_and_gaps(Fence.build(falling_fence(25))) == (6, 6)
  var draft = falling_fence(each(25, 0))
  draft.settings.style = style
  expect narrowed(draft).spans == Fence.build(draft).spans
}

test "only the sloping half of a stretch is narrowed" {
  expect bays_and_gaps(narrowed(Plan { ..falling_fence(5), spots: [spot(5000, 0, 500)] })) == (9, 0)
}

test "each side of a pin is narrowed by itself" {
  built = narrowed(Plan { ..falling_fence(5), pins: [point(3200, 0)] })
  expect bays_and_gaps(built) == (8, 0) and built.posts[3].mark == 3200
}

test "a gap is left over roots, and a board closes it" {
  var draft = Plan { ..falling_fence(5), trees: [tree(4000, 0, 700)] }
  expect bays_and_gaps(Fence.build(draft)) == (6, 6)
  built = narrowed(draft)
  [:gap(index)] = problems.find(built) else panic("the gap should be the only problem")
  expect built.spans.size == 7 and built.posts[index].mark < 4000 < built.posts[index + 1].mark

  draft.settings.uses_boards = true
  boards = shopping.list(narrowed(draft)).filter(item => item.ware == :board)
  expect boards.map(item => item.count) == [1] and Verdict.on(narrowed(draft)) == :safe
}

// A fall of 3" under a bay is safe, which on this slope takes a bay of 12". The posts are 3½".
test "in feet, a bay may be as narrow as 12 inches, and no narrower" {
  for (length, expected) in [(62 * inch, (4, 0)), (62 * inch - 1, (1, 1))] {
    built = narrowed(new_yard_in_feet([(0, 0, 62 * inch / 4), (length, 0, 0)]))
    expect bays_and_gaps(built) == expected and built.spans.all(span => span.opening.width >= foot)
  }
}

fn fixed_posts(built: Fence) -> List<(Int, Int)> {
  fixed = List.filled_by(built.posts.size, i => i).filter(i => not built.is_free(i))
  fixed.map(i => (built.posts[i].run, built.posts[i].mark))
}

test "narrower bays move no fixed post, and add no gap and no post in roots" (seed: u64) {
  draft = random_yard(seed).draft
  (before, after) = (Fence.build(draft), narrowed(draft))
  expect fixed_posts(after) == fixed_posts(before)
  expect after.posts.count(it => after.is_in_roots(it))
    <= before.posts.count(it => before.is_in_roots(it))
  expect after.spans == before.spans or bays_and_gaps(after).1 < bays_and_gaps(before).1
}
