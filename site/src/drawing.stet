// One loop in the making, from the first press until it closes.
import ./flower { Flower, Times }
import ./plane { Point, distance, distance_to_segment, rounded }
import ./ride { Ride }
import ./rings { home_radius, pickup_radius }
import ./route { paces }
import ./seam { seam_of }
import ./sketch { Sketch }
import ./tandem { Tandem }
import ./track { Track }

// Her line meets itself where it comes back this near.
pub const meeting_distance = 9.5

pub type Stage = held | waiting | closed

pub type Drawing {
  pub readonly sketch: Sketch,
  pub readonly ride: Ride,
  pub readonly stage: Stage = :held,
  pub readonly home: Point,
  // The latest place in the strokes, and where the pointer is, which may not have counted as a
  // move.
  pub readonly last_seen: Point,
  pointer: Point,
  // How far the pointer has to be from `last_seen` to count.
  slack: F64 = 0.0,
  pub readonly has_left_home: Bool = false,
  // Where a motion would end. A plain line needs this too, since a count can still make it one.
  let_go_at: Point,
}

pub fn Drawing.new(lead_in: Track, home: Point, times: Times = 1) -> Drawing {
  flower = if times > 1 { Flower { times, let_go_at: home } } else { none }
  sketch = Sketch { strokes: [[home]], has_seam: false, flower }
  ride = Ride(lead_in, home)
  Drawing { sketch, ride, home, last_seen: home, pointer: home, let_go_at: home }
}

// At 2 or more the line is a motion, which has no red ring.
pub fn Drawing.is_motion(self) -> Bool { @sketch.times() > 1 }

pub fn Drawing.move_to(edit self, place: Point) {
  if @stage is :waiting | :closed { return }

  // She only takes a shortcut inside a ring. A quick pointer isn't seen where it leaves or enters
  // one, so those places are filled in.
  on_the_way = paces(@pointer, place, 1.0).map(rounded)
  was_ignored = @pointer != @last_seen
  @pointer = place
  if was_ignored and on_the_way.first_where(it => @is_a_move(it)) is some(edge) { @see(edge) }
  if @leads_home(place) and on_the_way.last_where(it => not @leads_home(it)) is some(edge) {
    @see(edge)
  }

  @see(place)
}

fn Drawing.is_a_move(self, place: Point) -> Bool { distance(@last_seen, place) > @slack }

fn Drawing.leads_home(self, place: Point) -> Bool {
  @has_left_home
    and not @is_motion()
    and distance_to_segment(@home, @last_seen, place) <= home_radius
}

// Saved cloths are ridden from here on, so a change to what this does with a place changes them.
fn Drawing.see(edit self, place: Point) {
  if @stage is :waiting | :closed { return }
  is_home = @leads_home(place)
  if not is_home and not @is_a_move(place) { return }

  @sketch.strokes[@sketch.strokes.size - 1].push(place)
  @last_seen = place
  @slack = 0.0
  if distance(@home, place) > 2.0 * home_radius { @has_left_home = true }
  if is_home { @come_home() } else { @ride_on(place) }
}

// `has_come_back` says that the pointer is near enough to the start to close even the least loop.
// `at` is where it really is, if that may be a tremor away from its last move.
pub fn Drawing.release(edit self, has_come_back: Bool = false, at: Point? = none) {
  if @stage is :waiting | :closed { return }
  @stop()

  // A press that picked her up says nothing about her line until it has begun to lead her.
  if @slack == 0.0 { @let_go_at = at else @last_seen }
  if @is_motion() {
    return @ride_round(Flower { times: @sketch.times(), let_go_at: @let_go_at })
  }

  // Until it's let go, a small loop can't be told from a curl at the start of a large one.
  is_in_ring = distance(@home, @last_seen) <= home_radius
  if has_come_back or @is_back_in_ring() or (is_in_ring and @stage == :closed) { @join_ribbon() }
}

// A line that has met itself anywhere is a loop too. That's only decided when the pointer is let
// go, so that curls and five-pointed stars can cross themselves on the way round.
fn Drawing.stop(edit self) {
  if @stage is :waiting | :closed { return }
  @ride.pull_up()
  is_loop = not @is_motion() and meets_itself(@ride.course().steps)
  @stage = if is_loop { :closed } else { :waiting }
}

fn Drawing.ride_round(edit self, flower: Flower) {
  if @stage == :waiting { flower.complete(edit @ride) }
  @sketch.flower = flower
  @stage = :closed
}

fn Drawing.is_back_in_ring(self) -> Bool {
  distance(@home, @last_seen) <= home_radius
    and @sketch.strokes.any(stroke => stroke.any(place => distance(@home, place) > home_radius))
}

// Returns false, and changes nothing, unless she's waiting by that place.
pub fn Drawing.pick_up(edit self, place: Point) -> Bool {
  gap = distance_to_segment(place, @last_seen, @ride.plan.end().front())
  if @stage != :waiting or gap > pickup_radius { return false }
  @sketch.strokes.push([])
  @pointer = place
  @stage = :held

  // Riding to a press that missed her wheel would spoil the line, so she joins its path further on.
  @slack = min(2.0 * distance(@last_seen, place), pickup_radius)
  true
}

// Makes the whole of an open line the motion of a flower.
pub fn Drawing.repeat(edit self, times: Times) {
  require @stage == :waiting and times > 1

  @ride_round(Flower { times, let_go_at: @let_go_at })
}

pub fn Drawing.advance(edit self, steps: F64) { @ride.advance(steps) }

// Returns none if the sketch has no start. The lead-in only changes how she gets there.
pub fn replay(sketch: Sketch, lead_in: Track = Track(Tandem())) -> Drawing? {
  home = try sketch.strokes.first()?.first()
  var drawing = Drawing(lead_in, home, times: sketch.times())
  for stroke in sketch.strokes {
    _ = drawing.pick_up(drawing.last_seen)
    for place in stroke { drawing.see(place) }
    drawing.stop()
  }

  if sketch.has_seam { drawing.join_ribbon() }
  if sketch.flower is some(flower) { drawing.ride_round(flower) }

  // Only a cloth that was saved before there were seams can end like this.
  if drawing.stage == :waiting and drawing.is_back_in_ring() { drawing.come_home() }
  drawing
}

fn Drawing.join_ribbon(edit self) {
  if seam_of(@ride.course().steps) is some(seam) { @ride.cut_across(seam.offset, seam.heading) }
  @sketch.has_seam = true
  @stage = :closed
}

fn Drawing.come_home(edit self) {
  @ride.follow(@home)
  @ride.pull_up()
  @ride.face_as_at_start()
  @stage = :closed
}

fn Drawing.ride_on(edit self, place: Point) {
  @ride.follow(place)
  if @ride.is_out_of_dye() { @stage = :closed }
}

// Whether her wheel comes back to a place that it had left well behind.
pub fn meets_itself(steps: [Tandem]) -> Bool {
  // With marks 7 to 9 apart, two lines that cross have a pair of marks within 9.5 of each other.
  // Neither limit is a whole number of strides, where rounding would decide the answer.
  var marks = List<Point>()
  for step in steps {
    if marks.last() is some(last) and distance(last, step.rear) < 7.0 { continue }
    left_behind = marks[..max(0, marks.size - 7)]
    if left_behind.any(mark => distance(mark, step.rear) <= meeting_distance) { return true }
    marks.push(step.rear)
  }

  false
}
