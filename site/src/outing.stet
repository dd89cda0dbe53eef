// Everything that can change what the two of them are up to, and what each such event promises.
import ./activity { Activity, stroll_after }
import ./cloth { Wish }
import ./drawing { Drawing, replay }
import ./flower { Times }
import ./hand { Hand }
import ./lessons { Lesson }
import ./loops { Loop }
import ./plane { Point, distance }
import ./press { Press }
import ./ride { Ride }
import ./sketch { Sketch }
import ./tandem { Tandem }
import ./timetable { printed_at }
import ./track { Track }

part outing/counts, outing/pointer

pub type Outing {
  pub readonly activity: Activity,
  hand: Hand = Hand(Tandem().rear),
  // The press that's still down, unless it picked her up or its line has been given up.
  pressed: Press? = none,
  // How many times she'll ride the next line that's drawn.
  pub times: Times = 1,
}
  // A click is never a loop, even if it fidgets until the dye runs out. Any other closed line is.
  claim if @activity.drawing() is some(drawing) {
    @activity.has_closed() == (drawing.stage == :closed and not is_click(@pressed))
  }
  claim @pressed is none or @activity is not :teaching(_, _, _)

pub fn Outing.new() -> Outing { Outing { activity: stroll_after(Track(Tandem())) } }

pub fn Outing.ride(self) -> read Ride { @activity.ride() }

pub fn Outing.tandem(self) -> Tandem { @ride().tandem() }

pub fn Outing.teach(edit self, lesson: Lesson, showing: Int) -> Loop? {
  claim identical(@tandem(), old @tandem())
  claim @takes_over(old self, result)

  finished = @activity.closed_loop()
  @activity = :teaching(lesson, lesson.ride(@activity.lead_in(), showing), Wish {})
  @pressed = none
  finished
}

// Gives up a lesson, or a line that hasn't closed.
pub fn Outing.rub_out(edit self) -> Loop? {
  claim identical(@tandem(), old @tandem())
  claim @takes_over(old self, result)

  finished = @activity.closed_loop()
  if @activity.has_wet_tyres() { @activity = stroll_after(@activity.lead_in()) }
  @pressed = none
  finished
}

pub fn Outing.wish_for(edit self, new: Wish) {
  require @activity.is_cloth_coming()

  // The choice is noted, and only the wish changes, so she isn't interrupted.
  spec was = old @activity.wish()
  claim @activity.wish().ground == if new.ground is none { was.ground } else { new.ground }
  claim @activity.wish().repeat == if new.repeat is none { was.repeat } else { new.repeat }
  claim identical(self, Outing { ..old self, activity: with_wish(old @activity, @activity.wish()) })

  if edit @activity is :finishing(_, wish) | :teaching(_, _, wish) { wish.add(new) }
}

// Lays the whole cloth at once, and leaves out whatever is left of the lap.
pub fn Outing.stop_celebrating(edit self) {
  claim identical(@tandem(), old @tandem())
  claim if old @activity.has_closed() { identical(@activity, old @activity) }

  if @activity is :celebrating(_, _) { @activity = stroll_after(@activity.lead_in()) }
}

// Returns the loop that she finishes in that time, if there is one.
pub fn Outing.pass(edit self, seconds: F64) -> Loop? {
  // Only time moves her, and only onward along her plan.
  spec was = old @ride()
  claim any i in was.position..was.plan.steps.size { identical(@tandem(), was.plan.steps[i]) }
  claim if result is some(closed) {
    is_course_of(closed, was)
      and identical(@tandem(), closed.track.end())
      and (old self).is_source_of(closed)
  }

  claim if result is none { @activity.wish() == old @activity.wish() }

  // A closed loop waits unchanged until it's returned, which happens only once.
  claim if old @activity.has_closed() {
    if result is none {
      @activity.has_closed()
        and identical(@ride().plan, was.plan)
        and (@activity is :retrying(_)) == (old @activity is :retrying(_))
    } else {
      not @activity.has_closed()
    }
  }

  // Time neither takes an open line away, nor makes a cloth of a click that's held down.
  claim if old @activity.is_waiting() {
    @activity.is_waiting() and identical(@ride().plan, was.plan)
  }

  claim if is_click(old @pressed) { result is none and identical(@pressed, old @pressed) }

  @activity.pass(seconds)
}

// An interruption returns any loop that had closed, which is printed at once. Its track is the one
// that she was on, and the new plan begins with all that she had left of it.
spec fn Outing.takes_over(self, before: Outing, returned: Loop?) -> Bool {
  if @activity.wish() != Wish {} { return false }
  closed = returned else return not before.activity.has_closed()
  @hands_over(before, closed) and not @activity.has_closed()
}

spec fn Outing.hands_over(self, before: Outing, closed: Loop) -> Bool {
  (was, now) = (before.ride(), @ride())
  before.activity.has_closed()
    and before.is_source_of(closed)
    and is_course_of(closed, was)
    and now.position == 0
    and now.plan.begins_with(was.plan.since(was.position))
}

// A loop is said to be what she was riding, with that ride's own sketch and wish.
spec fn Outing.is_source_of(self, closed: Loop) -> Bool {
  match @activity {
    :finishing(drawing, wish) => identical(closed.source, :drawn(drawing.sketch, wish))
    :retrying(drawing) => identical(closed.source, :retried(drawing.sketch))
    :teaching(_, _, wish) => identical(closed.source, :taught(wish))
    else => false
  }
}

// A loop's track is all of a plan from where she set off, step for step.
spec fn is_course_of(closed: Loop, ride: Ride) -> Bool {
  ride.plan.ends_with(closed.track)
    and if ride.set_off_at is some(first) {
      first + closed.track.steps.size == ride.plan.steps.size
    }
}

spec fn with_wish(activity: Activity, wish: Wish) -> Activity {
  match activity {
    :finishing(drawing, _) => :finishing(drawing, wish)
    :teaching(lesson, ride, _) => :teaching(lesson, ride, wish)
    else => activity
  }
}
