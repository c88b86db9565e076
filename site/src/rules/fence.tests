import ./plan { Gate }
import ./sample_plans { pen, point, slope, spot, tree, yard_with_own_sizes }

fn names(built: Fence) -> Text {
  List.filled_by(built.posts.size, i => built.post_name(i)).join(" ")
}

fn marks(draft: Plan) -> List<Int> { Fence.build(draft).posts.map(post => post.mark) }

test "panels step down an even slope" {
  built = Fence.build(slope())
  expect built.spans.map(span => span.level.bottom) == [595, 405, 215]
  expect built.spans.map(span => span.level.gap()) == [210, 210, 210]
  expect built.posts.map(post => post.upright.length()) == [1838, 2123, 2123, 2123]
}

test "a corner has one post, whether the fence is closed or open" {
  expect names(Fence.build(pen())) == "A A1 A2 B B1 C C1 C2 D D1"
  expect names(Fence.build(Plan { ..pen(), is_closed: false })) == "A A1 A2 B B1 C C1 C2 D"
  expect names(Fence.build(yard_with_own_sizes([(0, 0, 0)]))) == ""
}

test "a corner post is as tall as the higher of its two runs' panels" {
  built = Fence.build(pen())
  expect built.spans[2..6].map(span => span.level.top) == [1415, 1230, 1230, 1415]
  expect built.posts[3..6].map(post => post.upright.top) == [1415, 1230, 1415]
}

test "a tree moves the free posts, with room for their holes, but not a pinned one" {
  shaded = Plan { ..yard_with_own_sizes([(0, 0, 0), (6000, 0, 0)]), trees: [tree(3100, 0, 275)] }
  expect marks(shaded) == [0, 1350, 2700, 4350, 6000]
  expect marks(Plan { ..shaded, pins: [point(3000, 0)] }) == [0, 1500, 3000, 4500, 6000]
}

test "a gate that hangs on a corner shares the corner's post" {
  built = Fence.build(Plan { ..pen(), gates: [Gate { run: 3, mark: 2700, width: 1000 }] })
  expect names(built) == "A A1 A2 B B1 C C1 C2 D D1 D2"
  expect [0, 1, 9, 10].map(post => built.gate_at(post)) == [some(0), none, none, some(0)]
}

test "a height on the line bends the ground there, and one out in the yard doesn't" {
  built = Fence.build(Plan { ..slope(), spots: [spot(1000, 200, 170), spot(3000, 900, 2000)] })
  expect built.runs[0].ground.outline(0, 5700).map(it => it.height) == [570, 170, 0]
}

test "a corner with no height gets the same estimate on both its runs" {
  var draft = pen()
  draft.corners[3].height = none
  built = Fence.build(draft)
  expect (built.runs[2].ground.height_at(5700), built.runs[3].ground.height_at(0)) == (570, 570)
}

// A third of each post would be 613 for the first, and 708 for the others.
test "each hole is the least depth, or a third of its post if that's more" {
  var draft = slope()
  draft.settings.post_depth = 650
  expect Fence.build(draft).posts.map(post => post.upright.depth()) == [650, 708, 708, 708]
  draft.settings.post_depth = 1000
  expect Fence.build(draft).posts.map(post => post.upright.length()) == [2225, 2415, 2415, 2415]
}

test "a file with a wild number anywhere in it is refused" {
  wild = each(Int.min_value(), -2_000_000, 2_000_000, Int.max_value())
  gate = Gate { run: 0, mark: 1000, width: 1000 }
  for draft in [
    yard_with_own_sizes([(0, 0, 0), (wild, 0, 0)]),
    yard_with_own_sizes([(0, 0, 0), (5000, 0, wild)]),
    Plan { ..slope(), gates: [Gate { ..gate, run: wild }] },
    Plan { ..slope(), gates: [Gate { ..gate, mark: wild }] },
    Plan { ..slope(), gates: [Gate { ..gate, width: wild }] },
    Plan { ..slope(), pins: [point(wild, 0)] },
    Plan { ..slope(), trees: [tree(0, wild, 500)] },
    Plan { ..slope(), trees: [tree(0, 0, wild)] },
    Plan { ..slope(), spots: [spot(wild, 0, 0)] },
    Plan { ..slope(), spots: [spot(1000, 0, wild)] },
  ] {
    expect read_plan(json.encode(draft)) is none
  }
}

test "a height shapes a run's ground from up to 300 mm away" {
  built = Fence.build(Plan { ..slope(), spots: [spot(1000, -300, 170), spot(3000, 301, 2000)] })
  expect built.runs[0].ground.outline(0, 5700).map(it => it.height) == [570, 170, 0]
}

test "an open fence ends with a post at its last corner" {
  expect marks(slope()) == [0, 1900, 3800, 5700]
}

test "a dip counts right beside either corner" {
  built = Fence.build(Plan { ..slope(), spots: [spot(1, 0, -50), spot(5699, 0, -70)] })
  expect built.runs[0].ground.outline(0, 5700).map(it => it.height) == [570, -50, -70, 0]
}

test "the yard's estimate goes through every height that was typed" {
  spots = List.filled_by(30, i => spot(500 + i % 6 * 900, 500 + i / 6 * 700, i * 37 % 400))
  built = Fence.build(Plan { ..pen(), spots })
  for it in spots { expect built.ground_at(it.point) == it.height }
}

test "posts are spaced around every tree on a run" {
  built = Fence.build(Plan { ..slope(), trees: [tree(1900, 0, 200), tree(4200, 0, 500)] })
  expect built.posts.all(
    post => (post.mark - 1900).abs() >= 325 and (post.mark - 4200).abs() >= 625
  )
}

test "whole panels never leave a bay under 400 mm" {
  var draft = yard_with_own_sizes([(0, 0, 0), (2400, 0, 0)])
  draft.settings.style = :whole_panels
  expect marks(draft) == [0, 1900, 2400]
  draft.corners[1].point.x = 2398
  expect marks(draft) == [0, 1199, 2398]
}
