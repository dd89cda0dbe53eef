// What the two of them are up to, and how the pointer and the passing of time change that.
import ./drawing { Drawing }
import ./plane { Point }
import ./ride { Ride }
import ./tandem { Tandem }

// How many steps of dry tyre marks show before they fade.
pub const dry_steps = 240

// She hurries more the further behind the pointer she is, so that she's about this late.
const seconds_behind = 0.09
const least_steps_a_second = 150.0

pub type Activity =
  // She follows a pointer that isn't pressed, on dry tyres.
  | strolling(Ride)
  | dyeing(Drawing)

pub type Outing { pub readonly activity: Activity }

pub fn Outing.new() -> Outing { Outing { activity: stroll_from(Tandem()) } }

fn stroll_from(tandem: Tandem) -> Activity { :strolling(Ride(tandem, tandem.rear)) }

pub fn Outing.ride(self) -> read Ride {
  match @activity {
    :strolling(ride) => ride
    :dyeing(drawing) => drawing.ride
  }
}

pub fn Outing.tandem(self) -> Tandem { @ride().tandem() }

pub fn Outing.press(edit self, place: Point) {
  if edit @activity is :dyeing(drawing) {
    if drawing.pick_up(place) { return }
  }

  @activity = :dyeing(Drawing(@tandem(), place))
}

pub fn Outing.move_to(edit self, place: Point) {
  match edit @activity {
    :strolling(ride) => ride.follow(place)
    :dyeing(drawing) => drawing.move_to(place)
  }
}

pub fn Outing.release(edit self) {
  if edit @activity is :dyeing(drawing) {
    drawing.release()

    // A click only calls her over, and leaves nothing to finish.
    if drawing.stage == :waiting and not drawing.has_left_home {
      @activity = :strolling(drawing.ride)
    }
  }
}

pub fn Outing.pass(edit self, seconds: F64) {
  steps = seconds * max(least_steps_a_second, F64(@ride().steps_left()) / seconds_behind)
  match edit @activity {
    :strolling(ride) => {
      ride.advance(steps)
      ride.forget_all_but(dry_steps)
    }
    :dyeing(drawing) => drawing.advance(steps)
  }
}
