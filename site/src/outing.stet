// What the two of them are up to, and how the pointer and the passing of time change that.
import ./cloth { Wish }
import ./drawing { Drawing, retry }
import ./flower { Times }
import ./hand { Hand }
import ./lap { lap_of_honor }
import ./lessons { Lesson }
import ./loops { Loop }
import ./plane { Point, distance }
import ./press { Press }
import ./printing { Phase, laid_at, phase_at, printed_at }
import ./ride { Ride }
import ./sketch { Sketch }
import ./tandem { Tandem }
import ./track { Track }

// How many steps of dry tyre marks show before they fade.
pub const dry_steps = 240

// She hurries more the further behind the pointer she is, so that she's about this late.
const seconds_behind = 0.09
const least_steps_a_second = 150.0

const lesson_steps_a_second = 210.0
const longest_lesson_seconds = 5.0

// This leaves a second for getting to the start.
const longest_flower_seconds = 4.0

pub type Activity =
  // She follows a pointer that isn't pressed, on dry tyres.
  | strolling(Ride)
  | dyeing(Drawing)
  | teaching(lesson: Lesson, ride: Ride)
  // A loop closed this long ago, and she rides a lap once its cloth is laid.
  | celebrating(ride: Ride, seconds: F64)

pub type Outing {
  pub readonly activity: Activity,
  hand: Hand = Hand(Tandem().rear),
  // The press that's still down, unless it picked her up or its line has been given up.
  pressed: Press? = none,
  // How many times she'll ride the next line that's drawn.
  pub times: Times = 1,
  pub readonly wish: Wish = Wish {},
}
  // A wish never outlasts the cloth that it was made for.
  claim @wish == Wish {}
    or @activity is :teaching(_, _)
    or (@activity is :dyeing(drawing)
      and drawing.stage == :closed
      and not drawing.is_retry
      and not (@pressed is some(press) and press.is_click()))
  claim @pressed is none or @activity is not :teaching(_, _)

pub fn Outing.new() -> Outing { Outing { activity: stroll_after(Track(Tandem())) } }

fn stroll_after(lead_in: Track) -> Activity { :strolling(Ride(lead_in, lead_in.end().rear)) }

pub fn Outing.ride(self) -> read Ride {
  match @activity {
    :strolling(ride) | :teaching(_, ride) | :celebrating(ride, _) => ride
    :dyeing(drawing) => drawing.ride
  }
}

pub fn Outing.tandem(self) -> Tandem { @ride().tandem() }

pub fn Outing.has_wet_tyres(self) -> Bool { @activity is :dyeing(_) | :teaching(_, _) }

pub fn Outing.is_waiting(self) -> Bool {
  @activity is :dyeing(drawing) and drawing.stage == :waiting
}

pub fn Outing.is_riding_flower(self) -> Bool {
  @has_closed() and @activity is :dyeing(drawing) and drawing.is_motion()
}

fn Outing.is_pressed(self) -> Bool {
  @pressed is not none or (@activity is :dyeing(drawing) and drawing.stage == :held)
}

// Whether the pointer is down, and letting go now would be a click.
fn Outing.is_clicking(self) -> Bool { @pressed is some(press) and press.is_click() }

// Where the pointer is, if it's drawing a motion that letting go would end.
pub fn Outing.tip_of_motion(self) -> Point? {
  is_drawing = @activity is :dyeing(drawing) and drawing.is_motion() and drawing.stage == :held
  if is_drawing and not @is_clicking() { @hand.pointer } else { none }
}

// Where she'd still have to go, if a motion were let go now.
pub fn Outing.guide(self) -> List<Point> {
  if @tip_of_motion() is none { return [] }
  var trial = copy self
  trial.release()
  trial.ride().course().steps[@ride().behind().size..].map(step => step.rear)
}

// How far the latest cloth has got.
pub fn Outing.phase(self) -> Phase {
  phase_at(if @activity is :celebrating(_, seconds) { seconds } else { printed_at })
}

// An interruption returns any loop that had closed, which is printed at once. Its track is the one
// that she was on, and the new plan begins with all that she had left of it.
spec fn Outing.takes_over(self, before: Outing, returned: Loop?) -> Bool {
  if @wish != Wish {} { return false }
  closed = returned else return not before.has_closed()
  @hands_over(before, closed) and not @has_closed()
}

spec fn Outing.hands_over(self, before: Outing, closed: Loop) -> Bool {
  (was, now) = (before.ride(), @ride())
  before.has_closed()
    and before.is_source_of(closed)
    and is_course_of(closed, was)
    and now.position == 0
    and now.plan.begins_with(was.plan.since(was.position))
}

spec fn Outing.carries_on(self, before: Outing, returned: Loop?) -> Bool {
  returned is none and identical(@activity, before.activity) and @wish == before.wish
}

// A loop is said to be what she was riding, and has the wish that was made for it.
spec fn Outing.is_source_of(self, closed: Loop) -> Bool {
  match closed.source {
    :drawn(_, wish) => @activity is :dyeing(_) and not @is_retrying() and wish == @wish
    :retried(_) => @is_retrying()
    :taught(wish) => @activity is :teaching(_, _) and wish == @wish
  }
}

// A loop's track is all of a plan from where she set off, step for step.
spec fn is_course_of(closed: Loop, ride: Ride) -> Bool {
  ride.plan.ends_with(closed.track)
    and if ride.set_off_at is some(first) {
      first + closed.track.steps.size == ride.plan.steps.size
    }
}

pub fn Outing.press(edit self, place: Point) -> Loop? {
  claim identical(@tandem(), old @tandem())
  claim @takes_over(old self, result)

  // It either picks her up, or begins as a click. Neither costs an open line.
  claim if @is_clicking() {
    identical(@pressed, some(Press(place)))
  } else {
    old @is_waiting() and @pressed is none and identical(@ride(), old @ride())
  }

  claim if old @is_waiting() and @is_clicking() { identical(@activity, old @activity) }

  @hand = Hand(place)
  if @is_waiting() {
    is_picked_up = edit @activity is :dyeing(drawing) and drawing.pick_up(place)
    @pressed = if is_picked_up { none } else { Press(place) }
    return none
  }

  finished = @closed_loop()
  @activity = :dyeing(Drawing(@lead_in(), place, times: @times))
  @pressed = Press(place)
  @wish = Wish {}
  finished
}

pub fn Outing.teach(edit self, lesson: Lesson, showing: Int) -> Loop? {
  claim identical(@tandem(), old @tandem())
  claim @takes_over(old self, result)

  finished = @closed_loop()
  @activity = :teaching(lesson, lesson.ride(@lead_in(), showing))
  @pressed = none
  @wish = Wish {}
  finished
}

// `on_ground` is the sketch of the cloth on the ground, if that may be ridden afresh.
pub fn Outing.choose(edit self, times: Times, on_ground: Sketch?) -> Loop? {
  claim identical(@tandem(), old @tandem())
  claim if old @is_pressed() { identical(self, old self) } else { @times == times }

  // A loop that has closed is either left to her or handed over, and she still rides all of it.
  claim if result is some(closed) {
    @hands_over(old self, closed)
  } else {
    not old @has_closed() or @carries_on(old self, result)
  }

  // An open line becomes a new flower. Any other ride that a count begins is a retry.
  spec is_chosen = times > 1 and not old @is_pressed()
  claim if is_chosen and old @is_waiting() {
    @is_riding_flower() and not @is_retrying() and @ride().only_extends(old @ride())
  } else {
    @carries_on(old self, result) or (is_chosen and @is_riding_flower() and @is_retrying())
  }

  // Over a cloth that came from a motion, another count does set her off.
  claim if is_chosen
      and not old @has_wet_tyres()
      and on_ground is some(sketch)
      and sketch.flower is some(flower)
      and flower.times != times
      and sketch.strokes.first()?.first() is not none {
    @activity is :dyeing(drawing) and drawing.is_retry and drawing.sketch.times() == times
  }

  // During a lesson or over any other cloth, it only sets the count.
  claim if old @activity is :teaching(_, _) { @carries_on(old self, result) }
  claim if old @has_closed() and not old @is_riding_flower() { @carries_on(old self, result) }
  claim if on_ground?.flower is none and not old @has_closed() and not old @is_waiting() {
    @carries_on(old self, result)
  }

  if @is_pressed() { return none }
  @times = times
  if times == 1 or @activity is :teaching(_, _) { return none }

  if edit @activity is :dyeing(drawing) and drawing.stage == :waiting {
    drawing.repeat(times)
    return none
  }

  // A loop that she's still finishing is about to be the cloth on the ground.
  finished = @closed_loop()
  sketch = try if finished is some(closed) { closed.sketch() } else { on_ground }
  if sketch.flower is none or sketch.times() == times { return none }
  @activity = :dyeing(try retry(@lead_in(), sketch, times))
  @wish = Wish {}
  finished
}

// Whatever the new wish leaves open stays as it was.
pub fn Outing.wish_for(edit self, new: Wish) {
  require @is_cloth_coming()
  claim identical(self, Outing { ..old self, wish: @wish })

  if new.ground is not none { @wish.ground = new.ground }
  if new.repeat is not none { @wish.repeat = new.repeat }
}

// Gives up a lesson, or a line that hasn't closed.
pub fn Outing.rub_out(edit self) -> Loop? {
  claim identical(@tandem(), old @tandem())
  claim @takes_over(old self, result)

  finished = @closed_loop()
  if @has_wet_tyres() { @activity = stroll_after(@lead_in()) }
  @pressed = none
  @wish = Wish {}
  finished
}

// What she has to ride before she can turn to something else.
fn Outing.lead_in(self) -> Track {
  if @has_closed() { @ride().rest_of_plan() } else { @ride().rest_of_lead_in() }
}

// Lays the whole cloth at once, and leaves out whatever is left of the lap.
pub fn Outing.stop_celebrating(edit self) {
  claim identical(@tandem(), old @tandem())
  claim if old @has_closed() { identical(@activity, old @activity) }

  if @activity is :celebrating(_, _) { @activity = stroll_after(@lead_in()) }
}

// `pixel` is the size on the ground of one of the pointer's pixels.
pub fn Outing.move_to(edit self, seen: Point, pixel: F64 = 1.0) {
  claim identical(@tandem(), old @tandem())
  claim if old @has_closed() { identical(@activity, old @activity) }
  claim @wish == old @wish

  // A click stays one within 12 units of its start, and only more than a click ends an open line.
  claim if old @pressed is some(press)
      and press.is_click()
      and distance(press.start, seen) <= 12.0 {
    @pressed is some(now) and now.is_click() and identical(now.start, press.start)
  }

  claim if old @is_waiting() and (old @pressed is none or @is_clicking()) {
    identical(@activity, old @activity)
  }

  if @activity is :celebrating(_, seconds) and seconds >= printed_at { @stop_celebrating() }

  var places = @hand.move_to(seen, pixel)
  was_waiting = @is_waiting()
  if edit @pressed is some(press) {
    press.move_to(seen)
    if was_waiting { press.unridden.extend(places) }
  }

  if was_waiting and @pressed is some(press) and not press.is_click() {
    places = press.unridden
    @activity = :dyeing(Drawing(@lead_in(), press.start, times: @times))
  }

  for place in places {
    match edit @activity {
      :strolling(ride) => ride.follow(place)
      :dyeing(drawing) => drawing.move_to(place)
      :teaching(_, _) | :celebrating(_, _) => {}
    }
  }
}

pub fn Outing.release(edit self) {
  claim identical(@tandem(), old @tandem())
  claim if old @has_closed() { identical(@activity, old @activity) }
  claim @wish == old @wish

  // A click never costs an open line, and never makes a cloth.
  claim if old @is_waiting() { identical(@activity, old @activity) }
  claim if old @is_clicking() { not @has_closed() }

  // Any other motion counts as closed from the moment that it's let go.
  claim if old @tip_of_motion() is not none { @is_riding_flower() }

  is_click = @is_clicking()
  has_come_back = @pressed is some(press) and press.has_come_back()
  @pressed = none
  if @is_waiting() { return }

  if edit @activity is :dyeing(drawing) {
    if not is_click {
      drawing.release(has_come_back: has_come_back, at: @hand.pointer)
    }

    // A click or a short drag only calls her over, and leaves nothing to finish.
    if is_click or (drawing.stage == :waiting and not drawing.has_left_home) {
      var ride = drawing.ride
      ride.pull_up()
      @activity = :strolling(ride)
    }
  }
}

// Returns the loop that she finishes in that time, if there is one.
pub fn Outing.pass(edit self, seconds: F64) -> Loop? {
  // Only time moves her, and only onward along her plan.
  spec was = old @ride()
  claim any i in was.position..was.plan.steps.size { identical(@tandem(), was.plan.steps[i]) }
  claim if result is some(closed) {
    is_course_of(closed, was)
      and identical(@tandem(), closed.track.end())
      and (old self).is_source_of(closed)
  }

  claim if result is none { @wish == old @wish }

  // A closed loop waits unchanged until it's returned, which happens only once.
  claim if old @has_closed() {
    if result is none {
      @has_closed() and identical(@ride().plan, was.plan) and @is_retrying() == old @is_retrying()
    } else {
      not @has_closed()
    }
  }

  // Time neither takes an open line away, nor makes a cloth of a click that's held down.
  claim if old @is_waiting() { @is_waiting() and identical(@ride().plan, was.plan) }
  claim if old @is_clicking() { result is none and identical(@pressed, old @pressed) }

  steps = if @is_riding_flower() {
    flower_steps(@ride(), seconds)
  } else {
    seconds * max(least_steps_a_second, F64(@ride().steps_left()) / seconds_behind)
  }

  match edit @activity {
    :strolling(ride) => {
      ride.advance(steps)
      ride.forget_all_but(dry_steps)
    }
    :dyeing(drawing) => drawing.advance(steps)
    :teaching(_, ride) => ride.advance(lesson_steps(ride, seconds))
    :celebrating(ride, so_far) => {
      so_far += seconds
      if so_far > laid_at { ride.advance(seconds * least_steps_a_second) }
    }
  }

  finished = try @finished_loop()
  @activity = :celebrating(lap_of_honor(@tandem()), 0.0)
  @wish = Wish {}
  finished
}

// She hurries to the start, and then goes slowly enough to be watched.
fn flower_steps(ride: Ride, seconds: F64) -> F64 {
  pace = max(lesson_steps_a_second, F64(ride.course_size()) / longest_flower_seconds)
  seconds * pace + hurried(ride.steps_to_start(), seconds)
}

// The lead-in may be most of a flower, which mustn't take up the lesson's time.
fn lesson_steps(ride: Ride, seconds: F64) -> F64 {
  size = ride.plan.steps.size - ride.end_of_lead_in
  pace = max(lesson_steps_a_second, F64(size) / longest_lesson_seconds)
  seconds * pace + hurried(max(0, ride.end_of_lead_in - ride.position), seconds)
}

// How many of those steps she gets through in that time, if she hurries as she does after a
// pointer.
fn hurried(steps: Int, seconds: F64) -> F64 { F64(steps) * min(1.0, seconds / seconds_behind) }

fn Outing.finished_loop(self) -> Loop? {
  if @ride().steps_left() > 0 { return none }
  if @activity is :teaching(_, ride) {
    return Loop { track: ride.course(), source: :taught(@wish) }
  }

  @closed_loop()
}

fn Outing.closed_loop(self) -> Loop? {
  match @activity {
    :dyeing(drawing) if @has_closed() => Loop {
      track: drawing.ride.course(),
      source: if drawing.is_retry {
        :retried(drawing.sketch)
      } else {
        :drawn(drawing.sketch, @wish)
      },
    }
    else => none
  }
}

// A click is never a loop, even if it fidgets until the dye runs out.
pub fn Outing.has_closed(self) -> Bool {
  @activity is :dyeing(drawing) and drawing.stage == :closed and not @is_clicking()
}

pub fn Outing.is_retrying(self) -> Bool { @activity is :dyeing(drawing) and drawing.is_retry }

// Whether she's riding to a new cloth, as she is once a new loop closes or a lesson begins.
pub fn Outing.is_cloth_coming(self) -> Bool {
  @activity is :teaching(_, _) or (@has_closed() and not @is_retrying())
}
