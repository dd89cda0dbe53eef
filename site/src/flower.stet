// How she makes a whole loop of one motion, by riding it again and again.
import json { Json }
import math { tau }
import ./plane { Point, is_within, point }
import ./ride { Ride }

pub const most_times = 12

pub type Times = Int where 1 <= it <= most_times

// All that a motion's strokes don't say. They can end a tremor short of where it was let go.
pub data Flower { times: Times, let_go_at: Point } where is_within(let_go_at, 50_000.0)

pub Flower is Json

// A half turn is as short either way. She aims this far short of each share of the full turn, so
// that she then swings clockwise, and rounding has no say.
const hair = 1e-9

// Carries on a ride that has followed the motion once, until she's home or the dye runs out.
pub fn Flower.complete(self, edit ride: Ride) {
  claim ride.only_extends(old ride)

  if ride.is_out_of_dye() { return }
  share = tau / F64(@times)

  // Any shortfall would be nearly four times as large across a flower of twelve.
  ride.draw_level_with(@let_go_at)
  ride.cut_across(point(0.0, 0.0), ride.course().steps[0].heading.turned(share - hair))

  // She steers each petal as she did the first. Following a turned copy of the pointer instead
  // would let rounding send her the other way round a hairpin.
  petal = ride.course().steps
  for done in 1..@times {
    for i in 1..petal.size {
      if ride.is_out_of_dye() { return }
      ride.step_as(petal[i - 1], petal[i], share * F64(done))
    }
  }
}
