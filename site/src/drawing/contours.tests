const plain = Camera { origin: Place { x: 0.0, y: 0.0 }, scale: 1.0 }

fn sample(x: F64, height: F64) -> Sample { Sample { place: Place { x, y: 0.0 }, height } }

test "a layer covers the high side of its contour" {
  rising = Terrain.through([sample(0.0, 70.0), sample(10.0, 95.0)], :metric)
  expect draw(rising, plain, 32.0, 0.0, 100).layers
    == ["M12,0 16,0 16,16 12,16ZM16,0 48,0 48,16 16,16Z"]
}

test "a flat yard has no contours, even if it's level with one" {
  flat = Terrain.through([sample(0.0, 100.0), sample(7.0, 100.0), sample(10.0, 100.0)], :metric)
  expect draw(flat, plain, 200.0, 200.0, 100).layers.is_empty()
}
