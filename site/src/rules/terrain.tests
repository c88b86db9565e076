import ./geometry { nearest_int }

fn estimate(heights: [(Int, Int, Int)], x: Int, y: Int) -> Int {
  samples =
    heights.map(it => Sample { place: Place { x: F64(it.0), y: F64(it.1) }, height: F64(it.2) })
  nearest_int(Terrain.through(samples, :metric).height_at(Place { x: F64(x), y: F64(y) }))
}

test "a yard with one height or none is flat" {
  expect estimate([], 500, 900) == 0
  expect estimate([(0, 0, 250), (0, 0, 999)], 500, 900) == 250
}

test "three heights give an even slope, even outside them" {
  heights = [(0, 0, 1000), (10_000, 0, 0), (2000, 5000, 1800)]
  expect estimate(heights, 4000, 1000) == 800
  expect estimate(heights, -2000, -1000) == 1000
}

test "heights that are nearly in a row don't invent a cliff beside it" {
  expect estimate([(0, 0, 0), (8000, 6000, 1000)], 1000, 7000) == 500
  expect 0 < estimate([(0, 0, 0), (5000, 50, 400), (10_000, 0, 0)], 5000, 1000) <= 400
}

test "a hump at a slight bend, or a ditch beside a row of heights, doesn't invent a cliff" {
  expect 0 < estimate([(0, 0, 0), (20_000, 1000, 500), (40_000, 0, 0)], 20_000, 3000) <= 500
  ditch = [(0, 0, 0), (5000, 0, 0), (5000, 300, -300), (20_000, 0, 0), (40_000, 0, 0)]
  expect estimate(ditch, 20_000, -1000).abs() < 30
}

test "the surface passes through every height" (typed: Map<(u8, u8), i16>) {
  heights = typed.map((at, height) => (Int(at.0) * 100, Int(at.1) * 100, Int(height)))
  for (x, y, height) in heights.first_items(3) { expect estimate(heights, x, y) == height }
}
