// The tandem, and the one way in which it can move.
import ./plane { Direction, Point, is_within, point }

// The distance between the places where the two tyres touch the ground.
pub const wheelbase = 130.0

// Rounding can only be bounded on a bounded ground. This is far beyond the edge of any screen.
const edge_of_ground = 100_000.0

// Where the back tyre touches the ground, and the ways that the frame and the front wheel point.
pub type Tandem {
  pub readonly rear: Point,
  pub readonly heading: Direction,
  pub readonly front_wheel: Direction,
}
  claim is_within(@rear, edge_of_ground)

// A tandem that's parked across the middle of the ground.
pub fn Tandem.new() -> Tandem {
  east = Direction.east()
  Tandem { rear: point(-wheelbase / 2.0, 0.0), heading: east, front_wheel: east }
}

// Where the front tyre touches the ground.
pub fn Tandem.front(self) -> Point {
  // The frame never stretches.
  claim ((result - @rear).length_squared() - wheelbase * wheelbase).abs() <= 1e-6

  frame = @heading.unit() * wheelbase
  front = @rear + frame
  prove is_within(front - @rear - frame, 1e-10)
  front
}

// A chord of a circle lies midway between the directions at its ends. So a back wheel that rolls
// round an arc moves along the sum of its two headings, and anything across that is a skid.
// Opposite headings add up to nothing, so between those the wheel may not move at all.
pub spec fn rear_rolls(from: Tandem, to: Tandem) -> Bool {
  moved = to.rear - from.rear
  ahead = from.heading.unit() + to.heading.unit()
  moved.cross(ahead).abs() <= 1e-6
    and moved.length_squared() <= 100.0 * ahead.length_squared() + 1e-6
}

pub spec fn front_rolls(from: Tandem, to: Tandem) -> Bool {
  moved = to.front() - from.front()
  moved.cross(to.front_wheel.unit()).abs() <= 1e-6 and moved.dot(to.front_wheel.unit()) >= -1e-6
}

// The frame turns by under 2 degrees. Her wheel moves at most 2 units, and his at most 4.5.
pub spec fn is_small_step(from: Tandem, to: Tandem) -> Bool {
  from.heading.unit().dot(to.heading.unit()) >= 0.9995
    and (to.rear - from.rear).length_squared() <= 2.001 * 2.001
    and (to.front() - from.front()).length_squared() <= 4.5 * 4.5
}

// Seen from her saddle, the wheel never goes backward, nor a thirtieth of a unit to either side.
pub spec fn goes_ahead(from: Tandem, to: Tandem) -> Bool {
  moved = to.rear - from.rear
  moved.dot(from.heading.unit()) >= -1e-9 and moved.cross(from.heading.unit()).abs() <= 0.033
}

// Whether turning to that heading swings his wheel aside by little more than 4 units.
pub fn Tandem.is_slight_turn(self, heading: Direction) -> Bool {
  (heading.unit() - @heading.unit()).length_squared() <= 0.00095
}

// Rolls round the arc that cuts a corner `reach` ahead, to end `reach` beyond it on a new heading.
// With no reach, the back wheel turns on the spot while the front one rides round it.
pub fn Tandem.rolled(self, heading: Direction, reach: F64) -> Tandem {
  require 0.0 <= reach <= 10.0

  // Neither wheel slides sideways.
  claim rear_rolls(self, result)
  claim front_rolls(self, result)

  // Neither wheel jumps in a short roll with a slight turn, which is all that a track is made of.
  claim if reach <= 1.0 and @is_slight_turn(heading) {
    is_small_step(self, result) and goes_ahead(self, result)
  }

  // It doesn't keep those rules by standing still.
  claim if is_within(@rear, 99_000.0) {
    result.heading == heading and result.rear == @rear + (@heading.unit() + heading.unit()) * reach
  }

  rear = @rear + (@heading.unit() + heading.unit()) * reach
  if not is_within(rear, edge_of_ground) { return self }
  proof roll_length(@rear, @heading.unit() + heading.unit(), reach)
  proof if reach <= 1.0 and @is_slight_turn(heading) {
    short_roll_of_rear(@rear, @heading, heading, reach)
    short_roll_of_front(@rear, @heading, heading, reach)
  }

  // The grandson has no say. His wheel points wherever the frame has sent it.
  moved = Tandem { rear, heading, front_wheel: @front_wheel }
  front_wheel = Direction.along(moved.front() - @front()) else return moved
  Tandem { rear, heading, front_wheel }
}

// These lemmas carry the geometry of one roll through its rounding.
proof fn roll_length(rear: Point, ahead: Point, reach: F64) {
  require is_within(rear, edge_of_ground), is_within(ahead, 2.01), 0.0 <= reach <= 10.0

  claim (rear + ahead * reach - rear).length_squared() <= 100.0 * ahead.length_squared() + 1e-6

  moved = rear + ahead * reach - rear
  prove is_within(moved - ahead * reach, 1e-10)
  prove (moved.length_squared() - reach * reach * ahead.length_squared()).abs() <= 1e-7
}

proof fn short_roll_of_rear(rear: Point, from: Direction, to: Direction, reach: F64) {
  require is_within(rear, edge_of_ground), 0.0 <= reach <= 1.0
  require (to.unit() - from.unit()).length_squared() <= 0.00095

  spec moved = rear + (from.unit() + to.unit()) * reach - rear
  claim from.unit().dot(to.unit()) >= 0.9995
  claim moved.length_squared() <= 2.001 * 2.001
  claim moved.dot(from.unit()) >= -1e-9
  claim moved.cross(from.unit()).abs() <= 0.033

  ahead = from.unit() + to.unit()
  cosine = from.unit().dot(to.unit())
  sine = to.unit().cross(from.unit())
  prove 0.99952 <= cosine <= 1.00001
  prove (sine * sine + cosine * cosine - 1.0).abs() <= 1e-9
  prove sine * sine <= 0.001
  prove sine.abs() <= 0.032
  prove is_within(moved - ahead * reach, 1e-10)
  prove (moved.cross(from.unit()) - reach * sine).abs() <= 1e-9
  prove (moved.dot(from.unit()) - reach * (1.0 + cosine)).abs() <= 5e-10
  prove 0.0 <= ahead.length_squared() <= 4.001
}

proof fn short_roll_of_front(rear: Point, from: Direction, to: Direction, reach: F64) {
  require is_within(rear, edge_of_ground), 0.0 <= reach <= 1.0
  require (to.unit() - from.unit()).length_squared() <= 0.00095

  spec ahead = from.unit() + to.unit()
  spec moved = rear + ahead * reach + to.unit() * wheelbase - (rear + from.unit() * wheelbase)
  claim moved.length_squared() <= 4.5 * 4.5

  // His wheel goes forward as far as hers does, and swings aside at a right angle to that.
  aside = to.unit() - from.unit()
  (forward, swing) = (ahead * reach, aside * wheelbase)
  prove ahead.dot(aside).abs() <= 1e-12
  prove forward.dot(swing).abs() <= 1e-6
  prove 0.0 <= ahead.length_squared() <= 4.001
  prove forward.length_squared() <= 4.01
  prove swing.length_squared() <= 16.06
  prove is_within(moved - (forward + swing), 1e-9)
  hypotenuse(forward, swing, moved)
}

proof fn hypotenuse(forward: Point, swing: Point, moved: Point) {
  require is_within(forward, 3.0), is_within(swing, 300.0), is_within(moved, 400.0)
  require forward.length_squared() <= 4.01, swing.length_squared() <= 16.06
  require forward.dot(swing).abs() <= 1e-6, is_within(moved - (forward + swing), 1e-9)

  claim moved.length_squared() <= 4.5 * 4.5
}
