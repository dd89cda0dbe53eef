// Turns the places where a pointer was seen into a line that a wheel can follow.
//
// A pointer is only seen now and then, and only on whole pixels. The grandson would magnify each of
// those corners, so the route bends through the sightings and irons out the pixels. It leaves alone
// any wiggle that a hand could mean.
import math { pi }
import ./plane { Point, angle_between, distance, point }

const spacing = 2.0
const window_size = 17

const weights: List<F64> =
  List.filled_by(window_size, i => (pi * F64(i + 1) / F64(window_size + 1)).sin().powi(2))

// A sharper turn between two sightings is taken for a corner that was meant.
const gentle_turn = 0.9
const largest_bulge = 2.5

pub type Route {
  last_seen: Point,
  last_move: Point,
  // The latest places on the unsmoothed line, evenly spaced.
  window: List<Point>,
}

pub fn Route.new(start: Point) -> Route {
  Route { last_seen: start, last_move: point(0.0, 0.0), window: List.filled(window_size, start) }
}

// Returns the next stretch of the line, which ends half a window short of the pointer.
pub fn Route.extend(edit self, seen: Point) -> List<Point> {
  var stretch = List<Point>()
  for place in curve_between(@last_seen, seen, @last_move) {
    for bead in paces(@window[window_size - 1], place, spacing) { stretch.push(@smooth(bead)) }
  }

  @last_move = seen - @last_seen
  @last_seen = seen
  stretch
}

// Returns the rest of the line, right up to where the pointer was last seen.
pub fn Route.catch_up(edit self) -> List<Point> {
  end = @last_seen
  var stretch = List<Point>()
  for _ in 0..window_size { stretch.push(@smooth(end)) }
  stretch
}

fn Route.smooth(edit self, bead: Point) -> Point {
  _ = @window.remove(0)
  @window.push(bead)
  var total = point(0.0, 0.0)
  for i, place in @window { total += place * weights[i] }
  total / weights.sum()
}

// Points up to and including `to`, on a curve that carries on the bend of the move before.
fn curve_between(from: Point, to: Point, move_before: Point) -> List<Point> {
  chord = to - from
  length = chord.length()
  if length == 0.0 { return [] }

  turn = angle_between(move_before, chord)
  share = min(length, move_before.length()) / (length + move_before.length())
  bulge = if turn.abs() < gentle_turn { length * turn * share / 4.0 } else { 0.0 }
  outward = chord.perpendicular() * (-bulge.clamp(-largest_bulge, largest_bulge) / length)
  count = length.ceil().to_int_clamped(low: 1)
  List.filled_by(count, i => {
    along = F64(i + 1) / F64(count)
    from.mix(to, along) + outward * (4.0 * along * (1.0 - along))
  })
}

// Where each whole pace lands on a straight walk from one place toward another.
pub fn paces(from: Point, toward: Point, pace: F64) -> List<Point> {
  gap = distance(from, toward)
  count = (gap / pace).to_int_clamped(low: 0)
  List.filled_by(count, i => from.mix(toward, F64(i + 1) * pace / gap))
}
