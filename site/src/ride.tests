import math { tau }
import ./plane { distance_to_segment, point, polar }

fn ride_through(sightings: [Point]) -> Ride {
  var ride = Ride(Track(Tandem()), sightings[0])
  for seen in sightings { ride.follow(seen) }
  ride.pull_up()
  ride.advance(1e9)
  ride
}

fn scribble(moves: [(i8, i8)], scale: F64) -> List<Point> {
  var sightings: List<Point> = [point(0.0, 0.0)]
  for (x, y) in moves { sightings.push(point(F64(x), F64(y)) * scale) }
  sightings
}

test "she keeps to any scribble, and visits all of it" (moves: List<(i8, i8)>, is_tiny: Bool) {
  sightings = scribble(moves, if is_tiny { 0.05 } else { 1.0 })
  ride = ride_through(sightings)
  for step in ride.behind() {
    gaps = List.filled_by(
      sightings.size - 1,
      i => distance_to_segment(step.rear, sightings[i], sightings[i + 1]),
    )
    expect gaps.any(gap => gap < 5.0)
  }

  // A scribble that's smaller than her tyre is ironed out.
  if not is_tiny and ride.set_off_at is not none {
    for seen in sightings {
      expect ride.behind().any(step => distance(step.rear, seen) < 12.0)
    }
  }

  expect distance(ride.tandem().rear, sightings[sightings.size - 1]) <= 3.0 + 1e-9
}

test "she stops furthest short on a line where rounding loses the last whole stride" {
  end = point(16.0, 12.0)
  expect distance(ride_through([point(0.0, 0.0), end]).tandem().rear, end) <= 3.0 + 1e-9
}

test "neither wheel jumps, and she never rolls backward" (moves: List<(i8, i8)>, is_tiny: Bool) {
  var ride = ride_through(scribble(moves, if is_tiny { 0.05 } else { 1.0 }))
  ride.face_as_at_start()
  steps = ride.plan.steps
  for i in 1..steps.size {
    expect distance(steps[i - 1].rear, steps[i].rear) < 2.001
    expect distance(steps[i - 1].front(), steps[i].front()) < 4.5
    expect (steps[i].rear - steps[i - 1].rear).dot(steps[i].heading.unit()) > -1e-9
  }
}

test "a turn of any size is cut into steps that a track accepts" {
  // The widest pieces come from a turn that's a whole number of the longest swing.
  turns = List.filled_by(103, i => F64(i) * longest_swing / wheelbase) + [tau / 2.0]
  for turn in turns.flat_map(it => [it - 1e-12, it, -it]) {
    var ride = Ride(Track(Tandem()), Tandem().rear)
    heading = Direction.east().turned(turn)
    ride.turn_to(heading, 1.0)
    expect ride.plan.end().heading == heading
    expect distance(ride.plan.end().rear, point(-64.0, 0.0) + polar(1.0, turn)) < 1e-6
  }
}

test "when she rides a circle, he rides the one that Pythagoras gives" {
  // Her radius and the wheelbase are the short sides of a 5, 12, 13 triangle.
  ride = ride_through(List.filled_by(201, i => polar(312.0, tau * F64(i) / 200.0)))
  for step in ride.behind()[20..950] {
    expect step.rear.length().is_near(312.0, 0.2)
    expect step.front().length().is_near(338.0, 0.3)
  }
}

test "she doesn't wobble on a straight line that's drawn in whole pixels" {
  slope = each(0.03, 0.1, 0.37, 0.9)
  line = List.filled_by(120, i => point(F64(i) * 3.0, (F64(i) * 3.0 * slope).round()))
  for step in ride_through(line).behind()[10..160] {
    expect step.heading.angle().is_near(slope.atan(), 0.04)
  }
}

test "nothing is behind her until she has reached the start" {
  var ride = Ride(Track(Tandem()), point(35.0, 0.0))
  ride.follow(point(200.0, 0.0))
  ride.advance(40.0)
  expect ride.behind().is_empty()
  ride.advance(20.0)
  expect distance(ride.behind()[0].rear, point(35.0, 0.0)) < 1e-9
}

test "forgetting where she has been doesn't move her" {
  var ride = ride_through([point(0.0, 0.0), point(300.0, 40.0)])
  before = ride.tandem()
  ride.forget_all_but(10)
  expect ride.tandem() == before and ride.behind().size == 11 and ride.steps_left() == 0
}
