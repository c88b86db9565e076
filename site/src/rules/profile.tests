fn profile_of(heights: [(Int, Int)]) -> Profile {
  Profile.through(heights.map(((mark, height)) => Reading { mark, height }))
}

test "the ground goes straight between heights, in whatever order they were typed" {
  ground = profile_of([(4000, -200), (0, 1000), (1000, 400)])
  expect [0, 500, 1000, 2000, 4000].map(mark => ground.height_at(mark))
    == [1000, 700, 400, 200, -200]
  expect ground.outline(500, 2000).map(it => it.mark) == [500, 1000, 2000]
}

test "a dip and a hump between two marks are both found" {
  ground = profile_of([(0, 0), (1000, -90), (1500, 70), (2000, 0), (3000, -500)])
  expect ground.extremes(100, 1900)
    == (Reading { mark: 1000, height: -90 }, Reading { mark: 1500, height: 70 })
}
