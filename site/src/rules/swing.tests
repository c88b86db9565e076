import ./sample_plans { point, slope }

test "a leaf swings from the face of whichever post it's hinged on" {
  gate = Gate { run: 0, mark: 1000, width: 1000, hinge: :second_post, swing: :left }
  expect [0, 30, 90].map(degrees => leaf_at(slope(), gate, degrees).snapped(1))
    == [point(1050, 0), point(1184, -500), point(2050, -1000)]
}
