// How she joins his ribbon when a loop is let go inside the red ring.
import math { pi }
import ./plane { Direction, Point, angle_between, distance }
import ./rings { home_radius }
import ./tandem { Tandem, wheelbase }

// Two stretches of ribbon that are this near look like one.
const touching = 5.0

// An overlap of fewer radians than this can still leave a long sliver of the flood bare.
const least_overlap = 0.25

// She rides straight to the place that's this far off, and then faces this way.
pub data Seam { offset: Point, heading: Direction }

// A step, measured from the start, and how far the frame had turned clockwise by then.
data Pose { rear: Point, heading: Direction, turned: F64 }

// Returns none if his ribbon overlaps already.
pub fn seam_of(steps: [Tandem]) -> Seam? {
  poses = poses_of(steps)
  goal = try joining_pose(poses)
  Seam { offset: goal.rear - poses[poses.size - 1].rear, heading: goal.heading }
}

// That's the start, unless she has passed it. Then it's the nearest that puts him on his ribbon.
fn joining_pose(poses: [Pose]) -> Pose? {
  (start, end) = (poses[0], poses[poses.size - 1])
  passing = poses.find_last_where(pose => pose.nears_start()) else return start
  for now in passing..poses.size {
    if poses[now].overlaps(ribbon_to_join(poses[..=now])) { return none }
  }

  if end.faces_start() and not end.unwinds_to(start) { return start }

  // Outside the ring she only goes where the pointer went.
  furthest = max(home_radius, end.rear.length())
  aims = ribbon_to_join(poses).filter_map(laid => end.aimed_at(laid))
  goals = [start] + aims.filter(aim => aim.rear.length() <= furthest and not end.unwinds_to(aim))
  goals.min_by(goal => (end.unwinds_to(goal), end.his_way_to(goal)))
}

// A replay comes to the start from elsewhere, which changes the last digits of each place. They're
// rounded off, so that it makes the same choices.
fn poses_of(steps: [Tandem]) -> List<Pose> {
  var poses = List<Pose>(), turned = 0.0
  for i, step in steps {
    if i > 0 {
      turned += angle_between(steps[i - 1].heading.unit(), step.heading.unit())
    }

    rear = (step.rear - steps[0].rear).map(part => part.round_to(6))
    poses.push(Pose { rear, heading: step.heading, turned })
  }

  poses
}

// Coming back onto his ribbon only joins it near its beginning, or a whole turn later. Anywhere
// else he has just swung back along it.
fn ribbon_to_join(poses: [Pose]) -> List<Pose> {
  (start, end) = (poses[0], poses[poses.size - 1])
  last = poses.find_last_where(pose => pose.is_far_from(end)) else return []
  behind = poses[..=last]
  away = behind.find_where(pose => pose.is_far_from(start)) else behind.size
  first = behind[..away].find_where(pose => pose.turned.abs() >= least_overlap) else away
  behind[first..away] + behind[away..].filter(pose => (end.turned - pose.turned).abs() > pi)
}

fn Pose.front(self) -> Point { @rear + @heading.unit() * wheelbase }

fn Pose.is_far_from(self, other: Pose) -> Bool { distance(@front(), other.front()) > wheelbase }

fn Pose.nears_start(self) -> Bool { @rear.dot(@heading.unit()) < 0.0 }

// Whether the start is within about 45 degrees of straight ahead.
fn Pose.faces_start(self) -> Bool { @rear.dot(@heading.unit()) < -0.7 * @rear.length() }

// On her way to the start he may only be crossing his ribbon, unless she's by her own dots too.
fn Pose.overlaps(self, ribbon: [Pose]) -> Bool {
  ribbon.any(laid => {
    distance(@front(), laid.front()) <= touching
      and (not @faces_start() or distance(@rear, laid.rear) <= 2.0 * touching)
  })
}

// Where she'd be after turning on the spot, and rolling on until his wheel is where it was then.
// Returns none if she'd have to back up.
fn Pose.aimed_at(self, laid: Pose) -> Pose? {
  heading = try Direction.along(laid.front() - @rear)
  shortfall = distance(@rear, laid.front()) - wheelbase
  if shortfall < -touching / 2.0 { return none }
  Pose { rear: @rear + heading.unit() * max(0.0, shortfall), heading, turned: laid.turned }
}

// The turns that she'd make before and after riding straight to another pose.
fn Pose.turns_to(self, goal: Pose) -> (F64, F64) {
  way = (Direction.along(goal.rear - @rear) else @heading).unit()
  (angle_between(@heading.unit(), way), angle_between(way, goal.heading.unit()))
}

fn Pose.his_way_to(self, goal: Pose) -> F64 {
  (before, after) = @turns_to(goal)
  distance(@rear, goal.rear) + (before.abs() + after.abs()) * wheelbase
}

// Whether a frame that has gone most of the way round would swing back, and so undo its flood.
fn Pose.unwinds_to(self, goal: Pose) -> Bool {
  (before, after) = @turns_to(goal)
  wound = @turned - goal.turned
  wound.abs() > pi and (wound + before + after).abs() < pi
}
