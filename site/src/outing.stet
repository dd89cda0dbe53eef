// Everything that can change what the two of them are up to, and what each such event promises.
import ./activity { Activity, stroll_after }
import ./cloth { Wish }
import ./drawing { Drawing, replay }
import ./flower { Times }
import ./hand { Hand }
import ./lessons { Lesson }
import ./loops { Loop }
import ./plane { Point, distance }
import ./press { Press }
import ./printing { printed_at }
import ./ride { Ride }
import ./sketch { Sketch }
import ./tandem { Tandem }
import ./track { Track }

pub type Outing {
  pub readonly activity: Activity,
  hand: Hand = Hand(Tandem().rear),
  // The press that's still down, unless it picked her up or its line has been given up.
  pressed: Press? = none,
  // How many times she'll ride the next line that's drawn.
  pub times: Times = 1,
}
  // A click is never a loop, even if it fidgets until the dye runs out. Any other closed line is.
  claim if @activity.drawing() is some(drawing) {
    @activity.has_closed() == (drawing.stage == :closed and not is_click(@pressed))
  }
  claim @pressed is none or @activity is not :teaching(_, _, _)

pub fn Outing.new() -> Outing { Outing { activity: stroll_after(Track(Tandem())) } }

pub fn Outing.ride(self) -> read Ride { @activity.ride() }

pub fn Outing.tandem(self) -> Tandem { @ride().tandem() }

fn Outing.is_pressed(self) -> Bool {
  @pressed is not none or (@activity is :dyeing(drawing) and drawing.stage == :held)
}

// Whether the pointer is down, and letting go now would be a click.
fn is_click(pressed: Press?) -> Bool { pressed is some(press) and press.is_click() }

// Where the pointer is, if it's drawing a motion that letting go would end.
pub fn Outing.tip_of_motion(self) -> Point? {
  is_drawing = @activity is :dyeing(drawing) and drawing.is_motion() and drawing.stage == :held
  if is_drawing and not is_click(@pressed) { @hand.pointer } else { none }
}

// Where she'd still have to go, if a motion were let go now.
pub fn Outing.guide(self) -> List<Point> {
  tip = @tip_of_motion() else return []
  :dyeing(drawing) = @activity else panic("a motion is being drawn")
  var trial = copy drawing
  trial.release(at: tip)
  trial.ride.course().steps[@ride().behind().size..].map(step => step.rear)
}

// An interruption returns any loop that had closed, which is printed at once. Its track is the one
// that she was on, and the new plan begins with all that she had left of it.
spec fn Outing.takes_over(self, before: Outing, returned: Loop?) -> Bool {
  if @activity.wish() != Wish {} { return false }
  closed = returned else return not before.activity.has_closed()
  @hands_over(before, closed) and not @activity.has_closed()
}

spec fn Outing.hands_over(self, before: Outing, closed: Loop) -> Bool {
  (was, now) = (before.ride(), @ride())
  before.activity.has_closed()
    and before.is_source_of(closed)
    and is_course_of(closed, was)
    and now.position == 0
    and now.plan.begins_with(was.plan.since(was.position))
}

spec fn Outing.carries_on(self, before: Outing, returned: Loop?) -> Bool {
  returned is none and identical(@activity, before.activity)
}

// A loop is said to be what she was riding, with that ride's own sketch and wish.
spec fn Outing.is_source_of(self, closed: Loop) -> Bool {
  match @activity {
    :finishing(drawing, wish) => identical(closed.source, :drawn(drawing.sketch, wish))
    :retrying(drawing) => identical(closed.source, :retried(drawing.sketch))
    :teaching(_, _, wish) => identical(closed.source, :taught(wish))
    else => false
  }
}

// A loop's track is all of a plan from where she set off, step for step.
spec fn is_course_of(closed: Loop, ride: Ride) -> Bool {
  ride.plan.ends_with(closed.track)
    and if ride.set_off_at is some(first) {
      first + closed.track.steps.size == ride.plan.steps.size
    }
}

pub fn Outing.press(edit self, place: Point) -> Loop? {
  claim identical(@tandem(), old @tandem())
  claim @takes_over(old self, result)

  // It either picks her up, or begins as a click. Neither costs an open line.
  claim if is_click(@pressed) {
    identical(@pressed, some(Press(place)))
  } else {
    old @activity.is_waiting() and @pressed is none and identical(@ride(), old @ride())
  }

  claim if old @activity.is_waiting() and is_click(@pressed) { identical(@activity, old @activity) }

  @hand = Hand(place)
  if @activity.is_waiting() {
    is_picked_up = edit @activity is :dyeing(drawing) and drawing.pick_up(place)
    @pressed = if is_picked_up { none } else { Press(place) }
    return none
  }

  finished = @activity.closed_loop()
  @activity = :dyeing(Drawing(@activity.lead_in(), place, times: @times))
  @pressed = Press(place)
  finished
}

pub fn Outing.teach(edit self, lesson: Lesson, showing: Int) -> Loop? {
  claim identical(@tandem(), old @tandem())
  claim @takes_over(old self, result)

  finished = @activity.closed_loop()
  @activity = :teaching(lesson, lesson.ride(@activity.lead_in(), showing), Wish {})
  @pressed = none
  finished
}

// `on_ground` is the sketch of the cloth on the ground, if that may be ridden afresh.
pub fn Outing.choose(edit self, times: Times, on_ground: Sketch?) -> Loop? {
  claim identical(@tandem(), old @tandem())
  claim if old @is_pressed() { identical(self, old self) } else { @times == times }

  // A loop that has closed is either left to her or handed over, and she still rides all of it.
  claim if result is some(closed) {
    @hands_over(old self, closed)
  } else {
    not old @activity.has_closed() or @carries_on(old self, result)
  }

  // An open line becomes a new flower. Any other ride that a count begins is a retry.
  spec is_chosen = times > 1 and not old @is_pressed()
  claim if is_chosen and old @activity.is_waiting() {
    @activity.is_riding_flower()
      and @activity is :finishing(_, _)
      and @ride().only_extends(old @ride())
  } else {
    @carries_on(old self, result)
      or (is_chosen and @activity.is_riding_flower() and @activity is :retrying(_))
  }

  // Over a cloth that came from a motion, another count does set her off.
  claim if is_chosen
      and not old @activity.has_wet_tyres()
      and on_ground is some(sketch)
      and sketch.flower is some(flower)
      and flower.times != times
      and sketch.strokes.first()?.first() is not none {
    @activity is :retrying(drawing) and drawing.sketch.times() == times
  }

  // During a lesson or over any other cloth, it only sets the count.
  claim if old @activity is :teaching(_, _, _) { @carries_on(old self, result) }
  claim if old @activity.has_closed() and not old @activity.is_riding_flower() {
    @carries_on(old self, result)
  }

  claim if on_ground?.flower is none
      and not old @activity.has_closed()
      and not old @activity.is_waiting() {
    @carries_on(old self, result)
  }

  if @is_pressed() { return none }
  @times = times
  if times == 1 or @activity is :teaching(_, _, _) { return none }

  if edit @activity is :dyeing(drawing) and drawing.stage == :waiting {
    drawing.repeat(times)
    @activity.finish_if_closed()
    return none
  }

  // A loop that she's still finishing is about to be the cloth on the ground.
  if @activity.has_closed() and not @activity.is_riding_flower() { return none }
  finished = @activity.closed_loop()
  sketch = try if finished is some(closed) { closed.sketch() } else { on_ground }
  if sketch.times() == times { return none }
  @activity = :retrying(try replay(try sketch.at_count(times), lead_in: @activity.lead_in()))
  finished
}

pub fn Outing.wish_for(edit self, new: Wish) {
  require @activity.is_cloth_coming()

  // Only the wish changes, so she isn't interrupted.
  claim identical(self, Outing { ..old self, activity: with_wish(old @activity, @activity.wish()) })

  if edit @activity is :finishing(_, wish) | :teaching(_, _, wish) { wish.add(new) }
}

spec fn with_wish(activity: Activity, wish: Wish) -> Activity {
  match activity {
    :finishing(drawing, _) => :finishing(drawing, wish)
    :teaching(lesson, ride, _) => :teaching(lesson, ride, wish)
    else => activity
  }
}

// Gives up a lesson, or a line that hasn't closed.
pub fn Outing.rub_out(edit self) -> Loop? {
  claim identical(@tandem(), old @tandem())
  claim @takes_over(old self, result)

  finished = @activity.closed_loop()
  if @activity.has_wet_tyres() { @activity = stroll_after(@activity.lead_in()) }
  @pressed = none
  finished
}

// Lays the whole cloth at once, and leaves out whatever is left of the lap.
pub fn Outing.stop_celebrating(edit self) {
  claim identical(@tandem(), old @tandem())
  claim if old @activity.has_closed() { identical(@activity, old @activity) }

  if @activity is :celebrating(_, _) { @activity = stroll_after(@activity.lead_in()) }
}

// `pixel` is the size on the ground of one of the pointer's pixels.
pub fn Outing.move_to(edit self, seen: Point, pixel: F64 = 1.0) {
  claim identical(@tandem(), old @tandem())
  claim if old @activity.has_closed() { identical(@activity, old @activity) }
  claim @activity.wish() == old @activity.wish()

  // A click stays one within 12 units of its start, and only more than a click ends an open line.
  claim if old @pressed is some(press)
      and press.is_click()
      and distance(press.start, seen) <= 12.0 {
    @pressed is some(now) and now.is_click() and identical(now.start, press.start)
  }

  claim if old @activity.is_waiting() and (old @pressed is none or is_click(@pressed)) {
    identical(@activity, old @activity)
  }

  if @activity is :celebrating(_, seconds) and seconds >= printed_at { @stop_celebrating() }

  var places = @hand.move_to(seen, pixel)
  was_waiting = @activity.is_waiting()
  if edit @pressed is some(press) {
    press.move_to(seen)
    if was_waiting { press.unridden.extend(places) }
  }

  if was_waiting and @pressed is some(press) and not press.is_click() {
    places = press.unridden
    @activity = :dyeing(Drawing(@activity.lead_in(), press.start, times: @times))
  }

  for place in places {
    match edit @activity {
      :strolling(ride) => ride.follow(place)
      :dyeing(drawing) => drawing.move_to(place)
      else => {}
    }
  }

  if not is_click(@pressed) { @activity.finish_if_closed() }
}

pub fn Outing.release(edit self) {
  claim identical(@tandem(), old @tandem())
  claim if old @activity.has_closed() { identical(@activity, old @activity) }
  claim @activity.wish() == old @activity.wish()

  // A click never costs an open line, and never makes a cloth.
  claim if old @activity.is_waiting() { identical(@activity, old @activity) }
  claim if is_click(old @pressed) { not @activity.has_closed() }

  // Any other motion counts as closed from the moment that it's let go.
  claim if old @tip_of_motion() is not none { @activity.is_riding_flower() }

  was_click = is_click(@pressed)
  has_come_back = @pressed is some(press) and press.has_come_back()
  @pressed = none
  if @activity.is_waiting() { return }

  if edit @activity is :dyeing(drawing) {
    if not was_click {
      drawing.release(has_come_back: has_come_back, at: @hand.pointer)
    }

    // A click or a short drag only calls her over, and leaves nothing to finish.
    if was_click or (drawing.stage == :waiting and not drawing.has_left_home) {
      var ride = drawing.ride
      ride.pull_up()
      @activity = :strolling(ride)
    }
  }

  @activity.finish_if_closed()
}

// Returns the loop that she finishes in that time, if there is one.
pub fn Outing.pass(edit self, seconds: F64) -> Loop? {
  // Only time moves her, and only onward along her plan.
  spec was = old @ride()
  claim any i in was.position..was.plan.steps.size { identical(@tandem(), was.plan.steps[i]) }
  claim if result is some(closed) {
    is_course_of(closed, was)
      and identical(@tandem(), closed.track.end())
      and (old self).is_source_of(closed)
  }

  claim if result is none { @activity.wish() == old @activity.wish() }

  // A closed loop waits unchanged until it's returned, which happens only once.
  claim if old @activity.has_closed() {
    if result is none {
      @activity.has_closed()
        and identical(@ride().plan, was.plan)
        and (@activity is :retrying(_)) == (old @activity is :retrying(_))
    } else {
      not @activity.has_closed()
    }
  }

  // Time neither takes an open line away, nor makes a cloth of a click that's held down.
  claim if old @activity.is_waiting() {
    @activity.is_waiting() and identical(@ride().plan, was.plan)
  }

  claim if is_click(old @pressed) { result is none and identical(@pressed, old @pressed) }

  @activity.pass(seconds)
}
