const slanted = Line { from: Point { x: 0, y: 0 }, to: Point { x: 4000, y: 3000 } }

test "a slanted line is measured along itself" {
  expect slanted.length() == 5000
  expect slanted.point_at(2500) == Point { x: 2000, y: 1500 }
  expect slanted.place_at(0.0, aside: 500.0).snapped(1) == Point { x: -300, y: 400 }
  expect slanted.distance_to(Place { x: 4000.0, y: 3700.0 }).is_near(700.0, 0.001)
}

test "a circle blocks the chord that the line cuts from it" {
  expect slanted.crossing(Point { x: 1640, y: 1980 }, 1001) == (1698, 3302)
  expect slanted.crossing(Point { x: 1640, y: 1980 }, 599) is none
}

test "every mark on any line has a point" (x: i16, y: i16, mark: u16) {
  if x == 0 and y == 0 { return }
  line = Line { from: Point { x: 7, y: -3 }, to: Point { x: Int(x) + 7, y: Int(y) - 3 } }
  expect line.mark_of(line.point_at(mark).place()) == mark
}
