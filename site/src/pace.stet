// How many steps she rides in a given time.
import ./ride { Ride }

// She hurries more the further behind the pointer she is, so that she's about this late.
const seconds_behind = 0.09
const least_steps_a_second = 150.0

const lesson_steps_a_second = 210.0
const longest_lesson_seconds = 5.0

// This leaves a second for getting to the start.
const longest_flower_seconds = 4.0

pub fn after_pointer(ride: Ride, seconds: F64) -> F64 {
  seconds * max(least_steps_a_second, F64(ride.steps_left()) / seconds_behind)
}

// She hurries to the start, and then goes slowly enough to be watched.
pub fn round_flower(ride: Ride, seconds: F64) -> F64 {
  pace = max(lesson_steps_a_second, F64(ride.course_size()) / longest_flower_seconds)
  seconds * pace + hurried(ride.steps_to_start(), seconds)
}

// The lead-in may be most of a flower, which mustn't take up the lesson's time.
pub fn in_lesson(ride: Ride, seconds: F64) -> F64 {
  size = ride.plan.steps.size - ride.end_of_lead_in
  pace = max(lesson_steps_a_second, F64(size) / longest_lesson_seconds)
  seconds * pace + hurried(max(0, ride.end_of_lead_in - ride.position), seconds)
}

pub fn on_lap(seconds: F64) -> F64 { seconds * least_steps_a_second }

// How many of those steps she gets through in that time, if she hurries as she does after a
// pointer.
fn hurried(steps: Int, seconds: F64) -> F64 { F64(steps) * min(1.0, seconds / seconds_behind) }
