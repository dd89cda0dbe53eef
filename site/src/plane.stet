// Points and directions on the ground. A unit is about one pixel on a laptop, and y runs downward.
import vectors { Vec2 }

pub type Point = Vec2<F64>

pub fn point(x: F64, y: F64) -> Point { Vec2 { x, y } }

pub fn polar(radius: F64, angle: F64) -> Point { point(radius * angle.cos(), radius * angle.sin()) }

// A pointer's places are rounded, so that a drawing takes little room to save.
pub fn rounded(place: Point) -> Point { place.map(part => part.round_to(1)) }

pub fn distance(a: Point, b: Point) -> F64 { (b - a).length() }

pub fn distance_to_segment(place: Point, from: Point, to: Point) -> F64 {
  if from == to { return distance(place, from) }
  along = (place - from).dot(to - from) / (to - from).length_squared()
  distance(place, from.mix(to, along.clamp(0.0, 1.0)))
}

// The turn from one direction to another, the short way round. Clockwise on the screen is positive.
pub fn angle_between(from: Point, to: Point) -> F64 { from.cross(to).atan2(from.dot(to)) }

pub fn is_within(place: Point, limit: F64) -> Bool {
  place.x.abs() <= limit and place.y.abs() <= limit
}

// A direction always has a length of 1, apart from rounding.
pub type Direction { pub readonly x: F64, pub readonly y: F64 }
  claim @x.abs() <= 1.001 and @y.abs() <= 1.001
  claim (@x * @x + @y * @y - 1.0).abs() <= 1e-14

pub fn Direction.east() -> Direction { Direction { x: 1.0, y: 0.0 } }

// Returns none for an offset that's too short to have a direction, or is absurdly long.
pub fn Direction.along(offset: Point) -> Direction? {
  claim if result is some(way) { offset.cross(way.unit()).abs() <= 1e-8 }
  claim if result is some(way) { offset.dot(way.unit()) >= 0.0 }
  claim if result is none { is_within(offset, 2e-7) or not is_within(offset, 1e6) }

  if not is_within(offset, 1e6) { return none }
  length = (offset.x * offset.x + offset.y * offset.y).sqrt()
  if length < 1e-7 { return none }
  Direction { x: offset.x / length, y: offset.y / length }
}

pub fn Direction.unit(self) -> Point { point(@x, @y) }

pub fn Direction.angle(self) -> F64 { @y.atan2(@x) }

pub fn Direction.turned(self, angle: F64) -> Direction {
  Direction.along(@unit().rotate(polar(1.0, angle))) else panic("the angle isn't a number")
}

expect Direction.along(point(0.0, 0.0)) is none
expect Direction.along(point(F64.nan(), 1.0)) is none
expect Direction.along(point(3.0, -4.0))?.unit() == point(0.6, -0.8)
expect Direction.east().turned(0.5).angle().is_near(0.5, 1e-12)
expect distance_to_segment(point(1.0, 3.0), point(0.0, 0.0), point(4.0, 0.0)) == 3.0
expect distance_to_segment(point(7.0, 4.0), point(0.0, 0.0), point(4.0, 0.0)) == 5.0
expect distance_to_segment(point(3.0, 4.0), point(0.0, 0.0), point(0.0, 0.0)) == 5.0
