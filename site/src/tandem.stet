// The tandem, and the one way in which it can move.
import ./plane { Direction, Point, is_within, point }

// The distance between the places where the two tyres touch the ground.
pub const wheelbase = 130.0

// Rounding can only be bounded on a bounded ground. This is far beyond the edge of any screen.
const edge_of_ground = 100_000.0

// Where the back tyre touches the ground, and the ways that the frame and the front wheel point.
pub type Tandem {
  pub readonly rear: Point,
  pub readonly heading: Direction,
  pub readonly front_wheel: Direction,
}
  claim is_within(@rear, edge_of_ground)

// A tandem that's parked across the middle of the ground.
pub fn Tandem.new() -> Tandem {
  east = Direction.east()
  Tandem { rear: point(-wheelbase / 2.0, 0.0), heading: east, front_wheel: east }
}

// Where the front tyre touches the ground.
pub fn Tandem.front(self) -> Point {
  // The frame never stretches.
  claim ((result - @rear).length_squared() - wheelbase * wheelbase).abs() <= 1e-6

  frame = @heading.unit() * wheelbase
  front = @rear + frame
  prove (frame.length_squared() - wheelbase * wheelbase).abs() <= 1e-8
  prove is_within(front - @rear - frame, 1e-10)
  front
}

// A chord of a circle lies midway between the directions at its ends. So a back wheel that rolls
// round an arc moves along the sum of its two headings, and anything across that is a skid.
pub spec fn rear_rolls(from: Tandem, to: Tandem) -> Bool {
  (to.rear - from.rear).cross(from.heading.unit() + to.heading.unit()).abs() <= 1e-6
}

pub spec fn front_rolls(from: Tandem, to: Tandem) -> Bool {
  (to.front() - from.front()).cross(to.front_wheel.unit()).abs() <= 1e-6
}

// Rolls round the arc that cuts a corner `reach` ahead, to end `reach` beyond it on a new heading.
// With no reach, the back wheel turns on the spot while the front one rides round it.
pub fn Tandem.rolled(self, heading: Direction, reach: F64) -> Tandem {
  require 0.0 <= reach <= 10.0

  // Neither wheel slides sideways.
  claim rear_rolls(self, result)
  claim front_rolls(self, result)

  // It doesn't keep that rule by standing still.
  claim if is_within(@rear, 99_000.0) {
    result.heading == heading and result.rear == @rear + (@heading.unit() + heading.unit()) * reach
  }

  rear = @rear + (@heading.unit() + heading.unit()) * reach
  if not is_within(rear, edge_of_ground) { return self }

  // The grandson has no say. His wheel points wherever the frame has sent it.
  moved = Tandem { rear, heading, front_wheel: @front_wheel }
  front_wheel = Direction.along(moved.front() - @front()) else return moved
  Tandem { rear, heading, front_wheel }
}
