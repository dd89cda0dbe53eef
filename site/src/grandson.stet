// How the grandson is coping. Nothing here has any effect on where the tandem goes.
import math { pi }
import ./easing { drifted }
import ./plane { Point, angle_between, distance }
import ./tandem { Tandem }

// These are rates of turn, in radians a second.
const alarming_swerve = 4.0
const cap_losing_swerve = 5.0

const cap_flight_seconds = 1.1
const remark_seconds = 2.4
const silence_seconds = 2.5

const excuses: List<Text> = [
  "I meant to do that.",
  "Shortcut!",
  "Pothole. Saved us.",
  "Just testing the steering.",
  "Follow my lead, Grandma!",
  "It's a racing line.",
  "There was a goat.",
  "All under control!",
  "Too fast for you, Grandma?",
]

const boasts: List<Text> = [
  "Exactly as I planned.",
  "My own design.",
  "No need to thank me.",
  "Grandma helped a little.",
  "It's all in the knees.",
]

// Where his cap left his head, the way that it was flung, and how far it is through its flight.
pub data Flight { from: Point, fling: Point, progress: F64 = 0.0 }

pub data Grandson {
  // This runs from 0, when he's at ease, to 1, when his knees are right out.
  fluster: F64 = 0.0,
  // How far his shoulders have been left behind, from -1 on his left to 1 on his right.
  lean: F64 = 0.0,
  pedal_angle: F64 = 0.0,
  cap: Flight? = none,
  last_remark: Text = "",
  since_remark: F64 = remark_seconds + silence_seconds,
  excuses_made: Int = 0,
  boasts_made: Int = 0,
}

pub fn Grandson.endure(edit self, before: Tandem, after: Tandem, seconds: F64) {
  if seconds <= 0.0 { return }
  swerve = angle_between(before.heading.unit(), after.heading.unit()) / seconds
  alarm = (swerve / alarming_swerve).clamp(-1.0, 1.0)

  // He loses his dignity much faster than he gets it back.
  @fluster =
    drifted(@fluster, alarm.abs(), seconds / if alarm.abs() > @fluster { 0.06 } else { 0.4 })
  @lean = drifted(@lean, -alarm, seconds / 0.08)
  @pedal_angle += min(distance(before.front(), after.front()) / 20.0, 22.0 * seconds)
  @since_remark += seconds
  @fly_cap(seconds)

  if swerve.abs() > cap_losing_swerve and @cap is none {
    @cap = Flight { from: after.rear.mix(after.front(), 0.8), fling: after.front_wheel.unit() }
    @make_excuse()
  }
}

pub fn Grandson.take_credit(edit self) {
  @say(boasts[@boasts_made % boasts.size])
  @boasts_made += 1
}

fn Grandson.say(edit self, words: Str) {
  @last_remark = words
  @since_remark = 0.0
}

pub fn Grandson.remark(self) -> Text? {
  if @since_remark < remark_seconds { @last_remark } else { none }
}

// From 0 on his head, up to 1 and back.
pub fn Flight.height(self) -> F64 { (@progress * pi).sin() }

// However far he's swung meanwhile, the cap comes down on his head.
pub fn Flight.place(self, head: Point) -> Point {
  (@from + @fling * (260.0 * @progress)).mix(head, @progress.powi(3))
}

fn Grandson.fly_cap(edit self, seconds: F64) {
  if edit @cap is some(flight) {
    flight.progress += seconds / cap_flight_seconds
    if flight.progress >= 1.0 { @cap = none }
  }
}

fn Grandson.make_excuse(edit self) {
  if @since_remark < remark_seconds + silence_seconds { return }
  @say(excuses[@excuses_made % excuses.size])
  @excuses_made += 1
}
