// Loops that Grandmother rides by herself, to show what a small motion does.
import math { pi, tau }
import ./plane { Point, polar }
import ./ride { Ride }
import ./track { Track }

const sightings = 420

pub table Lesson | label: Str | tip: Str {
  petals         | "Petals"   | "For petals, sway a little on the way round."
  fans           | "Fans"     | "For fans, ride straight and then turn a sharp corner."
  stars          | "Stars"    | "For stars, ride short sides with blunt corners."
  suns           | "Suns"     | "For suns, ride a small circle with the tiniest shiver."
  daisies        | "Daisies"  | "For daisies, add little curls on the outside."
}

// A lesson has three variants, which are shown in turn.
pub fn Lesson.ride(self, lead_in: Track, showing: Int) -> Ride {
  claim result.position == 0 and result.plan.begins_with(lead_in)

  var ride = Ride(lead_in, @pointer_at(0.0, showing))
  for i in 1..=sightings {
    ride.follow(@pointer_at(tau * F64(i) / F64(sightings), showing))
  }

  ride.pull_up()
  ride.face_as_at_start()
  ride
}

fn Lesson.pointer_at(self, angle: F64, showing: Int) -> Point {
  variant = showing.floor_mod(3)
  match self {
    :petals => polar(135.0 + 10.0 * ([6.0, 7.0, 5.0][variant] * angle).sin(), angle)
    :fans => on_polygon([3.0, 4.0, 3.0][variant], [120.0, 120.0, 60.0][variant], angle)
    :stars => on_polygon([5.0, 6.0, 8.0][variant], 105.0, angle)
    :suns => polar(85.0 + 3.2 * ([9.0, 11.0, 8.0][variant] * angle).sin(), angle)
    :daisies => polar(125.0, angle) - polar(42.0, [5.0, 4.0, 6.0][variant] * -angle)
  }
}

// The walk starts in the middle of a side, so that every corner is ridden in the same way.
fn on_polygon(sides: F64, radius: F64, angle: F64) -> Point {
  each_side = tau / sides
  walked = angle / each_side + 0.5
  corner = walked.floor() * each_side
  polar(radius, corner).mix(polar(radius, corner + each_side), walked - walked.floor())
}
