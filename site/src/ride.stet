// Grandmother's steering. A ride is planned as fast as the pointer moves, and is ridden a moment
// later, so its tracks don't depend on the frame rate.
import ./plane { Direction, Point, angle_between, distance }
import ./route { Route, paces }
import ./tandem { Tandem, wheelbase }
import ./track { Track }

// The most that one step moves her wheel forward, and the most that it swings his aside.
const stride = 2.0
const longest_swing = 4.0

// The dye runs out after this many steps, which is some twenty laps of a large circle.
pub const most_steps = 16_000

pub type Ride {
  route: Route,
  last_pace: Point,
  pub readonly plan: Track,
  // The step at which she sets off along the route, once it's known which way that goes.
  pub readonly set_off_at: Int? = none,
  // The step that she's at, and how far she is toward the next.
  pub readonly position: Int = 0,
  part_step: F64 = 0.0,
  pub readonly end_of_lead_in: Int,
}
  claim 0 <= @position < @plan.steps.size

// Steering adds to the plan. It never moves her, or changes what was planned.
pub spec fn Ride.only_extends(self, before: Ride) -> Bool {
  @position == before.position and @plan.begins_with(before.plan)
}

// The tandem is never picked up. So a ride begins with a lead-in, which is whatever she still has
// to ride from the last one, and then with getting to its start.
pub fn Ride.new(lead_in: Track, start: Point) -> Ride {
  claim result.position == 0 and result.plan.begins_with(lead_in)

  end_of_lead_in = lead_in.steps.size - 1
  var ride = Ride { route: Route(start), last_pace: start, plan: lead_in, end_of_lead_in }
  ride.go_by(start - ride.plan.end().rear)
  ride
}

pub fn Ride.follow(edit self, pointer: Point) { @steer_along(@route.extend(pointer)) }

// Stops where the pointer was last seen. She can follow it again afterward.
pub fn Ride.pull_up(edit self) { @steer_along(@route.catch_up()) }

// Faces the way that she set off. If her track has come back to its start, this closes his too.
pub fn Ride.face_as_at_start(edit self) {
  if @set_off_at is some(first) { @turn_to(@plan.steps[first].heading, 0.0) }
}

// Leaves the route for good, to end that far from where she stopped and facing that way.
pub fn Ride.cut_across(edit self, offset: Point, heading: Direction) {
  @go_by(offset)
  @turn_to(heading, 0.0)
}

// Rolls straight on until she's level with a place that's ahead. It's too near to steer for, unless
// her route was so small that she never set off.
pub fn Ride.draw_level_with(edit self, place: Point) {
  if @set_off_at is none {
    @set_off(Direction.along(place - @last_pace) else Direction.east())
  }

  // A replay comes to the start from elsewhere, which changes the last digits.
  ahead = (place - @plan.end().rear).dot(@plan.end().heading.unit()).round_to(6)
  if ahead > 0.0 { @go_straight(ahead) }
}

// Steers and rolls as she did in an earlier step, but turned clockwise by an angle.
pub fn Ride.step_as(edit self, from: Tandem, to: Tandem, angle: F64) {
  reach = distance(from.rear, to.rear) / (from.heading.unit() + to.heading.unit()).length()

  // Measuring a whole stride can make it longer in its last digits.
  @plan.roll(to.heading.turned(angle), reach.round_to(9))
}

pub fn Ride.tandem(self) -> Tandem { @plan.steps[@position] }

pub fn Ride.steps_left(self) -> Int { @plan.steps.size - 1 - @position }

pub fn Ride.steps_to_start(self) -> Int { max(0, @steps_left() + 1 - @course_size()) }

pub fn Ride.advance(edit self, steps: F64) {
  due = @part_step + steps
  @position += due.to_int_clamped(0, @steps_left())
  @part_step = if @steps_left() == 0 { 0.0 } else { due - due.floor() }
}

// These two begin where she is, and may have no other step.
pub fn Ride.rest_of_plan(self) -> Track { @plan.since(@position) }

pub fn Ride.rest_of_lead_in(self) -> Track {
  @rest_of_plan().until(max(0, @end_of_lead_in - @position))
}

// The plan without the journey to its start.
pub fn Ride.course(self) -> Track { @plan.since(@plan.steps.size - @course_size()) }

pub fn Ride.course_size(self) -> Int { @set_off_at.map(first => @plan.steps.size - first) else 1 }

pub fn Ride.is_out_of_dye(self) -> Bool { @course_size() >= most_steps }

// The steps that she has ridden so far on the course.
pub fn Ride.behind(self) -> [Tandem] {
  end = @position + 1
  @plan.steps[min(@set_off_at else end, end)..end]
}

// Keeps only the latest steps that she has ridden, so that a ride can go on for ever.
pub fn Ride.forget_all_but(edit self, kept: Size) {
  dropped = @position - kept
  if dropped <= 0 { return }
  @plan = @plan.since(dropped)
  @position -= dropped
  @end_of_lead_in = max(0, @end_of_lead_in - dropped)
  @set_off_at = @set_off_at.map(first => max(0, first - dropped))
}

// The line is paced out in equal strides, and she rounds each corner from the middle of one stride
// to the middle of the next. The headings depend on nothing but the route, so rounding can't send a
// replay the other way round a hairpin.
fn Ride.steer_along(edit self, line: [Point]) {
  claim @only_extends(old self)

  for place in line {
    for pace in paces(@last_pace, place, stride) {
      heading = Direction.along(pace - @last_pace) else panic("a pace has no length")
      if @set_off_at is none { @set_off(heading) } else { @turn_to(heading, stride / 2.0) }
      @last_pace = pace
    }
  }
}

fn Ride.set_off(edit self, heading: Direction) {
  @turn_to(heading, 0.0)
  @set_off_at = @plan.steps.size - 1
  @go_straight(stride / 2.0)
}

// Cuts the corner that's `reach` ahead, in as many pieces of one arc as keep his track smooth.
fn Ride.turn_to(edit self, heading: Direction, reach: F64) {
  claim @only_extends(old self)

  before = @plan.end().heading
  turn = angle_between(before.unit(), heading.unit())
  pieces = (turn.abs() * wheelbase / longest_swing).ceil().to_int_clamped(low: 1)
  piece = turn / F64(pieces)
  share = if pieces == 1 { 1.0 } else { ((piece / 2.0).tan() / (turn / 2.0).tan()).abs() }
  for done in 1..pieces { @plan.roll(before.turned(piece * F64(done)), reach * share) }
  @plan.roll(heading, reach * share)
}

fn Ride.go_by(edit self, offset: Point) {
  heading = Direction.along(offset) else return
  @turn_to(heading, 0.0)
  @go_straight(offset.length())
}

fn Ride.go_straight(edit self, length: F64) {
  claim @only_extends(old self)

  pieces = (length / stride).ceil().to_int_clamped(low: 1)
  for _ in 0..pieces { @plan.roll(@plan.end().heading, length / F64(pieces) / 2.0) }
}
