// Takes the tremor out of a pointer's moves, and the stair steps out of a straight line that's
// drawn in whole pixels.
//
// On a shallow line the steps are too far apart for a route to smooth away, and each would swing
// the frame. So while the pointer goes as straight as its pixels allow, any move aside is held back
// and let out slowly. A wiggle or a corner isn't that straight, and gets through.
import ./plane { Direction, Point, distance, point, rounded }
import ./route { paces }

// A hand that's trying to keep still moves this many pixels or units, whichever is further.
const tremor = 3.0

// How much of the line is judged, and how much it takes to tell which way it's going.
const longest_run = 120.0
const shortest_run = 40.0
const most_sightings = 200

const most_pixels_held_back = 1.2

// Over this distance, about two thirds of what's held back is let out.
const easing_distance = 100.0

// A place is rounded again once it's on the ground, which can add this much to a step.
const rounding = 0.15

// The run has the latest places that counted as moves, and `pointer` may not be one of them.
pub type Hand { run: List<Point>, pub readonly pointer: Point, held_back: Point = point(0.0, 0.0) }

pub fn Hand.new(start: Point) -> Hand { Hand { run: [start], pointer: start } }

// Returns the places that the hand meant to go through. `pixel` is a pixel's size on the ground.
pub fn Hand.move_to(edit self, seen: Point, pixel: F64) -> List<Point> {
  var meant = List<Point>()

  // A quick move that begins in a tremor is joined as soon as it has left that.
  if @pointer != @last_counted()
      and paces(@pointer, seen, 1.0).first_where(it => @is_a_move(it, pixel)) is some(edge) {
    meant.push(@steady(edge, pixel))
  }

  if @is_a_move(seen, pixel) { meant.push(@steady(seen, pixel)) }
  @pointer = seen
  meant
}

fn Hand.last_counted(self) -> Point { @run[@run.size - 1] }

fn Hand.is_a_move(self, place: Point, pixel: F64) -> Bool {
  distance(@last_counted(), place) >= tremor * max(1.0, pixel)
}

// Returns where the hand that was seen there meant to be.
fn Hand.steady(edit self, seen: Point, pixel: F64) -> Point {
  move = seen - @last_counted()
  @remember(seen)

  @held_back *= (-move.length() / easing_distance).exp()
  if straight_way(@run, pixel) is some(way) {
    aside = way.unit().perpendicular()
    wanted = @held_back + aside * move.dot(aside)
    @held_back = wanted / max(1.0, wanted.length() / (most_pixels_held_back * pixel))
  }

  rounded(seen - @held_back)
}

fn Hand.remember(edit self, seen: Point) {
  @run.push(seen)
  while @run.size > most_sightings or distance(@run[1], seen) > longest_run { _ = @run.remove(0) }
}

// The way that a run goes, if it could be a straight line that was rounded to whole pixels.
fn straight_way(run: [Point], pixel: F64) -> Direction? {
  chord = run[run.size - 1] - run[0]
  if chord.length() < shortest_run { return none }
  way = try Direction.along(chord)
  stair = (way.x.abs() + way.y.abs()) * pixel + rounding
  if run.all(place => (place - run[0]).cross(way.unit()).abs() <= stair) { way } else { none }
}
