// The quarter circle that a gate's leaf passes over, seen from above, and how far the leaf turns
// before it touches something there.
import ./geometry { Line, Place, Point, nearest_int }

// An angle is a whole number of thousandths of a degree, so that a touch at just 45° is exact.
pub const degree = 1000

// A leaf that just grazes something touches it, however the arithmetic is rounded.
const hair = 0.000_001

// `shut` and `open` are the leaf's directions at each end of its turn.
pub data Sweep { hinge: Place, shut: Place, open: Place, width: F64 }

// Returns a point as it's seen from the hinge, with x along the shut leaf and y along the open one.
fn Sweep.locate(self, point: Point) -> Place {
  offset = point.place().minus(@hinge)
  Place { x: offset.dot(@shut), y: offset.dot(@open) }
}

fn bearing(place: Place) -> F64 { place.y.atan2(place.x) }
fn angle_of(radians: F64) -> Int { nearest_int(radians.to_degrees() * F64(degree)) }
fn is_in_turn(angle: Int) -> Bool { 0 <= angle <= 90 * degree }

pub fn Sweep.angle_to_point(self, point: Point) -> Int? {
  place = @locate(point)

  // A point is rounded to a tick, so one on the edge of the sweep may be just outside it.
  if min(place.x, place.y) < -1.0 or @hinge.distance_to(point.place()) > @width + 1.0 {
    return none
  }

  angle_of(bearing(place)).clamp(0, 90 * degree)
}

// The line mustn't cross the shut leaf. Then the leaf first touches it at one of its ends, or with
// the latch.
pub fn Sweep.angle_to_line(self, line: Line) -> Int? {
  (from, to, reach) = (@locate(line.from), @locate(line.to), @width + hair)
  length = from.distance_to(to)
  forward = to.minus(from).times(1.0 / length)
  (along, aside) = (-from.dot(forward), from.dot(forward.turned_right()))
  if aside.abs() > reach { return none }

  // The line is within the leaf's reach between these two marks.
  half = (reach * reach - aside * aside).sqrt()
  (first, last) = (max(along - half, 0.0), min(along + half, length))
  if first > last { return none }
  angles = [first, last].map(mark => angle_of(bearing(from.plus(forward.times(mark)))))
  angles.filter(is_in_turn).min()
}

pub fn Sweep.angle_to_circle(self, point: Point, radius: Int) -> Int? {
  (center, size) = (@locate(point), F64(radius) + hair)
  if center.distance_to(Place { x: center.x.clamp(0.0, @width), y: 0.0 }) <= size { return 0 }
  away = @hinge.distance_to(point.place())
  if away > @width + size { return none }

  // This far from the hinge, the leaf meets the circle side on, or else with its latch.
  contact = min((away * away - size * size).sqrt(), @width)
  cosine = (contact * contact + away * away - size * size) / (2.0 * contact * away)
  angle = angle_of(bearing(center) - min(cosine, 1.0).acos())
  if is_in_turn(angle) { angle } else { none }
}
