fn panel_at(bottom: Int) -> Level {
  Level { bottom, top: bottom + 1000, lowest: Reading { mark: 0, height: 0 } }
}

test "a level panel clears the high end, and leaves its gap at the low end" {
  ground = Profile.through([Reading { mark: 0, height: 1000 }, Reading { mark: 5000, height: 500 }])
  level = hang(ground, 50, 1850, 1200, 30)
  expect (level.bottom, level.top, level.gap(), level.lowest.mark) == (1025, 2225, 210, 1850)
}

test "a post reaches the higher panel's top, and a tall one goes deeper" {
  expect stand(0, panel_at(50), panel_at(0), 600) == Upright { foot: -600, ground: 0, top: 1050 }
  expect stand(0, panel_at(0), panel_at(501), 600) == Upright { foot: -751, ground: 0, top: 1501 }
}

test "the first post of a closed fence carries the last panel too" {
  levels = [panel_at(0), panel_at(100), panel_at(300)]
  expect stand_all([0, 0, 0], levels, 600).map(it => it.top) == [1300, 1100, 1300]
  expect stand_all([0, 0, 0, 0], levels, 600).map(it => it.top) == [1000, 1100, 1300, 1300]
}
