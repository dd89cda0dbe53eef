// The lap of honor on which Grandmother shows off a new dress.
import math { pi, tau }
import ./easing { eased }
import ./plane { polar }
import ./ride { Ride }
import ./tandem { Tandem }
import ./track { Track }

const radius = 190.0
const sightings = 200

// She sets off the way that she's facing, and merges into a circle round the middle of the ground.
pub fn lap_of_honor(tandem: Tandem) -> Ride {
  claim identical(result.tandem(), tandem)

  forward = tandem.heading.unit()
  way_round = if tandem.rear.cross(forward) < 0.0 { -1.0 } else { 1.0 }
  var ride = Ride(Track(tandem), tandem.rear)
  for i in 1..=sightings {
    turned = tau * F64(i) / F64(sightings)
    straight_on = tandem.rear + forward * (radius * turned)
    on_circle = polar(radius, tandem.heading.angle() + way_round * (turned - pi / 2.0))
    ride.follow(straight_on.mix(on_circle, eased(turned / 1.4)))
  }

  ride
}
