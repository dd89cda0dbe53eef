// What the two of them are up to, and how the passing of time changes that.
import ./cloth { Wish }
import ./drawing { Drawing }
import ./lap { lap_of_honor }
import ./lessons { Lesson }
import ./loops { Loop }
import ./pace
import ./ride { Ride }
import ./timetable { Phase, laid_at, phase_at, printed_at }
import ./track { Track }

// How many steps of dry tyre marks show before they fade.
pub const dry_steps = 240

// Only a ride to a new cloth has a wish, so a wish can't outlast the cloth that it was made for.
pub type Activity =
  // She follows a pointer that isn't pressed, on dry tyres.
  | strolling(Ride)
  // A line is being drawn, or is waiting to be drawn on.
  | dyeing(Drawing)
  // A new loop has closed, and she's riding to its end.
  | finishing(drawing: Drawing, wish: Wish)
  // She's riding the motion of the cloth on the ground at another count.
  | retrying(Drawing)
  | teaching(lesson: Lesson, ride: Ride, wish: Wish)
  // She finished a loop this long ago, and rides a lap once its cloth is laid.
  | celebrating(ride: Ride, seconds: F64)

pub fn stroll_after(lead_in: Track) -> Activity { :strolling(Ride(lead_in, lead_in.end().rear)) }

pub fn Activity.ride(self) -> read Ride {
  match self {
    :strolling(ride) | :teaching(_, ride, _) | :celebrating(ride, _) => ride
    :dyeing(drawing) | :finishing(drawing, _) | :retrying(drawing) => drawing.ride
  }
}

pub fn Activity.drawing(self) -> read Drawing? {
  match self {
    :dyeing(drawing) | :finishing(drawing, _) | :retrying(drawing) => drawing
    :strolling(_) | :teaching(_, _, _) | :celebrating(_, _) => none
  }
}

pub fn Activity.has_wet_tyres(self) -> Bool { self is not :strolling(_) | :celebrating(_, _) }

pub fn Activity.is_waiting(self) -> Bool { self is :dyeing(drawing) and drawing.stage == :waiting }

pub fn Activity.has_closed(self) -> Bool { self is :finishing(_, _) | :retrying(_) }

pub fn Activity.is_riding_flower(self) -> Bool {
  @has_closed() and @drawing() is some(drawing) and drawing.is_motion()
}

pub fn Activity.is_cloth_coming(self) -> Bool { self is :finishing(_, _) | :teaching(_, _, _) }

// What has been chosen for the cloth that's coming, which is nothing if none is.
pub fn Activity.wish(self) -> Wish {
  if self is :finishing(_, wish) | :teaching(_, _, wish) { wish } else { Wish {} }
}

// How far the latest cloth has got.
pub fn Activity.phase(self) -> Phase {
  phase_at(if self is :celebrating(_, seconds) { seconds } else { printed_at })
}

// What she has to ride before she can turn to something else.
pub fn Activity.lead_in(self) -> Track {
  if @has_closed() { @ride().rest_of_plan() } else { @ride().rest_of_lead_in() }
}

// A loop that has closed is printed even if she's interrupted, but a lesson isn't.
pub fn Activity.closed_loop(self) -> Loop? {
  match self {
    :finishing(drawing, wish) => Loop {
      track: drawing.ride.course(),
      source: :drawn(drawing.sketch, wish),
    }
    :retrying(drawing) => Loop { track: drawing.ride.course(), source: :retried(drawing.sketch) }
    else => none
  }
}

pub fn Activity.finish_if_closed(edit self) {
  if self is :dyeing(drawing) and drawing.stage == :closed { self = :finishing(drawing, Wish {}) }
}

// Returns the loop that she finishes in that time, if there is one.
pub fn Activity.pass(edit self, seconds: F64) -> Loop? {
  steps = @steps_in(seconds)
  match edit self {
    :strolling(ride) => {
      ride.advance(steps)
      ride.forget_all_but(dry_steps)
    }
    :dyeing(drawing) | :finishing(drawing, _) | :retrying(drawing) => drawing.advance(steps)
    :teaching(_, ride, _) => ride.advance(steps)
    :celebrating(ride, so_far) => {
      so_far += seconds
      if so_far > laid_at { ride.advance(steps) }
    }
  }

  finished = try @finished_loop()
  self = :celebrating(lap_of_honor(@ride().tandem()), 0.0)
  finished
}

fn Activity.steps_in(self, seconds: F64) -> F64 {
  match self {
    :teaching(_, ride, _) => pace.in_lesson(ride, seconds)
    :celebrating(_, _) => pace.on_lap(seconds)
    _ if @is_riding_flower() => pace.round_flower(@ride(), seconds)
    else => pace.after_pointer(@ride(), seconds)
  }
}

fn Activity.finished_loop(self) -> Loop? {
  if @ride().steps_left() > 0 { return none }
  if self is :teaching(_, ride, wish) {
    return Loop { track: ride.course(), source: :taught(wish) }
  }

  @closed_loop()
}
