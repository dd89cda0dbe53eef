// How far the view has drawn back from the stage's middle, to keep a flower in sight.
import ./activity { Activity }
import ./easing { eased }
import ./viewport { Viewport }

const moving_seconds = 0.45

// His ribbon is 20 wide, so it overhangs his track by this much.
const overhang = 10.0

// Once the view has to draw back, it leaves room for the riders and the hint beyond the tracks.
const room = 1.2

pub type Camera {
  pub readonly distance: F64 = 1.0,
  from: F64 = 1.0,
  goal: F64 = 1.0,
  seconds: F64 = 0.0,
}

pub fn Camera.new() -> Camera { Camera {} }

// She waits until this is true, since she can ride faster than the view can smoothly draw back.
pub fn Camera.shows_all(self, activity: Activity, viewport: Viewport) -> Bool {
  not activity.is_riding_flower() or @distance >= distance_to_fit(activity, viewport)
}

pub fn Camera.follow(
  edit self,
  activity: Activity,
  viewport: Viewport,
  seconds: F64,
  is_sudden: Bool,
) {
  if activity.is_riding_flower() {
    goal = distance_to_fit(activity, viewport)
    if goal != @goal { self = Camera { distance: @distance, from: @distance, goal } }
    @seconds += seconds
    share = if is_sudden { 1.0 } else { eased(@seconds / moving_seconds) }
    @distance = part_way(@from, goal, share)
    return
  }

  match activity.phase() {
    :flooding(_) => @from = @distance
    // It comes back in step with the motif's shrinking, so that stays in sight too.
    :settling(share) => @distance = part_way(@from, 1.0, share)
    :repeating(_) => self = Camera()
  }

  @goal = @distance
}

fn part_way(from: F64, goal: F64, share: F64) -> F64 { goal + (from - goal) * (1.0 - share) }

// On her way to the start she may still have the last flower to finish, which has to fit too.
fn distance_to_fit(activity: Activity, viewport: Viewport) -> F64 {
  ride = activity.ride()

  // A very narrow window leaves the stage no width at all.
  corner = viewport.corner().map(part => max(part, 1.0))
  var needed = 0.0
  for step in ride.plan.steps[min(ride.position, ride.set_off_at else 0)..] {
    for place in [step.rear, step.front()] {
      needed = max(needed, (place.x.abs() + overhang) / corner.x)
      needed = max(needed, (place.y.abs() + overhang) / corner.y)
    }
  }

  if needed > 1.0 { needed * room } else { 1.0 }
}
