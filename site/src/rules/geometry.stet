// Positions in the yard, in ticks. As on the screen, x grows to the right and y grows downward.
import json { Json }

// A position that's part of a plan, and so is exact.
pub data Point { x: Int, y: Int }

pub Point is Json

// A position that has been worked out or pointed at.
pub data Place { x: F64, y: F64 }

pub fn nearest_int(number: F64) -> Int { number.round().to_int_clamped() }

pub fn nearest_multiple(number: F64, step: Int) -> Int { nearest_int(number / F64(step)) * step }

pub fn Point.place(self) -> Place { Place { x: F64(@x), y: F64(@y) } }

pub fn Place.snapped(self, step: Int) -> Point {
  Point { x: nearest_multiple(@x, step), y: nearest_multiple(@y, step) }
}

pub fn Place.plus(self, other: Place) -> Place { Place { x: @x + other.x, y: @y + other.y } }
pub fn Place.minus(self, other: Place) -> Place { Place { x: @x - other.x, y: @y - other.y } }
pub fn Place.times(self, factor: F64) -> Place { Place { x: @x * factor, y: @y * factor } }
pub fn Place.dot(self, other: Place) -> F64 { @x * other.x + @y * other.y }
pub fn Place.turned_right(self) -> Place { Place { x: -@y, y: @x } }

pub fn Place.distance_to(self, other: Place) -> F64 {
  step = @minus(other)
  step.dot(step).sqrt()
}

// The center line of a run.
pub data Line { from: Point, to: Point }

pub fn Line.length(self) -> Int { nearest_int(@from.place().distance_to(@to.place())) }

pub fn Line.direction(self) -> Place {
  (start, end) = (@from.place(), @to.place())
  end.minus(start).times(1.0 / max(start.distance_to(end), 1.0))
}

// `aside` is how far to the right of the line to go, for someone who's walking along it.
pub fn Line.place_at(self, mark: F64, aside: F64 = 0.0) -> Place {
  forward = @direction()
  @from.place().plus(forward.times(mark)).plus(forward.turned_right().times(aside))
}

// Returns the mark that's abreast of a place, which may be past either end.
pub fn Line.mark_of(self, place: Place) -> Int {
  nearest_int(place.minus(@from.place()).dot(@direction()))
}

// Returns a point whose mark is exactly this one. On a slanted line, the nearest point's may not
// be.
pub fn Line.point_at(self, mark: Int) -> Point {
  exact = @place_at(F64(mark))
  (x, y) = (nearest_int(exact.x.floor()), nearest_int(exact.y.floor()))
  around = List.filled_by(4, i => Point { x: x + i % 2, y: y + i / 2 })
  around.sorted_by(it => (@mark_of(it.place()) != mark, it.place().distance_to(exact)))[0]
}

pub fn Line.distance_to(self, place: Place) -> F64 {
  @place_at(F64(@mark_of(place).clamp(0, @length()))).distance_to(place)
}

// Returns the marks between which the line, carried on past its ends, is inside a circle.
pub fn Line.crossing(self, center: Point, radius: Int) -> (Int, Int)? {
  offset = center.place().minus(@from.place())
  (along, aside) = (offset.dot(@direction()), offset.dot(@direction().turned_right()))
  if aside.abs() >= F64(radius) { return none }
  half = (F64(radius * radius) - aside * aside).sqrt()
  (nearest_int((along - half).floor()), nearest_int((along + half).ceil()))
}
