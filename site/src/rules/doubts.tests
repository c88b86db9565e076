import ./sample_plans { alley, level_yard, new_yard, slope, spot, straight_fence }

// Returns each doubt's run and mark.
fn sites(draft: Plan, spots: List<Spot>) -> List<(Int, Int)> {
  find(Fence.build(Plan { ..draft, spots })).map(doubt => (doubt.run, doubt.mark))
}

test "a height is compared with the run's ground at its own mark" {
  expect sites(slope(), [spot(1000, 500, 319)]) == [(0, 1000)]
  expect sites(slope(), [spot(1000, 500, 320)]) == []
}

test "a dip between two runs puts both in doubt, unless it counts for either" {
  expect sites(alley(1000), [spot(4000, 400, -600)]) == [(0, 4000), (2, 6000)]
  expect sites(alley(1000), [spot(4000, 300, -600)]) == []
}

test "a height only settles a doubt on its own run" {
  expect sites(alley(1000), [spot(4000, each(300, 400), -600), spot(4000, 0, 0)]) == [(2, 6000)]
}

test "a height settles a doubt from its mark, though it's a little off the line" {
  expect sites(straight_fence(), [spot(4000, 400, -600), spot(3700, -300, 0)]) == []
}

test "a corner settles a doubt at either end of a run, if its height was typed" {
  for (corner, near, far) in [(0, 300, 301), (1, 9700, 9699)] {
    var draft = level_yard()
    expect sites(draft, [spot(near, -400, -600)]) == []
    expect sites(draft, [spot(far, -400, -600)]) == [(0, far)]
    draft.corners[corner].height = none
    expect sites(draft, [spot(near, -1000, -2000), spot(near, 400, 0)]) == [(0, near)]
  }
}

test "a dip past the end of a run isn't abreast of it" {
  var draft = level_yard()
  draft.corners[0].height = none
  expect sites(draft, [spot(0, -1000, -2000), spot(0, 400, 0)]) == [(0, 0)]
  expect sites(draft, [spot(-1, -1000, -2000), spot(0, 400, 0)]) == []
}

test "a doubt reaches just 1 m from a slanted run" {
  slanted = new_yard([(0, 0, 0), (8000, 6000, 0)])
  expect sites(slanted, [spot(3400, 3800, -600)]) == [(0, 5000)]
  expect sites(slanted, [spot(3399, 3801, -600)]) == []
}
