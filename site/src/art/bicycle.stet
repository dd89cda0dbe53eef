// The tandem from above. In each figure x runs forward from where its tyre touches the ground.
import ../colors { green, ink, marigold, red, wax }
import ../tandem { Tandem, wheelbase }
import ./figure { Figure, Part, disc, shape, tube }

const steel = "#c9d0da"

const frame_parts: List<Part> = [
  tube("M-30 0 H30", 4.0, ink),
  tube("M-21 0 H{wheelbase}", 5.0, green),
  tube("M0 -7 H-15 Q-19 -7 -19 -3 V3 Q-19 7 -15 7 H0 M-12 -7 V7", 1.4, steel),
  shape(disc(-23.0, 0.0, 2.6), red),
]

const fork_parts: List<Part> = [
  tube("M-28 0 H30", 4.0, ink),
  tube("M-20 0 H17", 5.0, green),
  tube("M8 0 H15", 1.4, wax).detail(),
  tube("M-6 -22 Q5 -18 2 0 Q5 18 -6 22", 2.6, steel),
  shape(disc(4.0, -10.0, 3.4), marigold),
]

pub fn bicycle(tandem: Tandem) -> List<Figure> {
  [
    Figure { parts: frame_parts, at: tandem.rear, angle: tandem.heading.angle() },
    Figure { parts: fork_parts, at: tandem.front(), angle: tandem.front_wheel.angle() },
  ]
}
