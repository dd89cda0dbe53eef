// The grandson from above. As for the frame, x runs forward from the back tyre and y to his right.
import math { tau }
import ../colors { green, indigo, ink, marigold, red, skin, wax }
import ../grandson { Grandson }
import ../plane { Point, angle_between, point, polar }
import ../tandem { Tandem, wheelbase }
import ./figure { Figure, Part, disc, oval, shape, tube }

const sides = [-1.0, 1.0]
const shirt = "#ffffff"

const cap_parts: List<Part> = [
  shape("M-4 -9 Q-22 -10 -21 0 Q-22 10 -4 9Z", marigold),
  shape("M0 -11.5 Q-13 -12 -13 0 Q-13 12 0 11.5 Q-2 0 0 -11.5Z", red),
  tube("M-7 0 L-2 -9 M-7 0 L-2 9 M-7 0 H-12", 0.9, wax).detail(),
]

const bare_head: List<Part> = [
  shape(disc(1.0, -11.0, 2.6) + disc(1.0, 11.0, 2.6), skin),
  shape(oval(1.5, 0.0, 12.5, 10.5), skin),
  shape("M-1 -10.5 Q-12 -10 -12 0 Q-12 10 -1 10.5 Q-6 0 -1 -10.5Z", ink).detail(),
]

const smug_face: List<Part> = [
  shape(oval(3.5, -4.2, 1.7, 2.9) + oval(3.5, 4.2, 1.7, 2.9), shirt).detail(),
  shape(disc(3.2, -3.4, 1.5) + disc(3.2, 5.0, 1.5), ink).detail(),
  shape("M8 -4.5 Q14.5 1 7 6 Q9 1 8 -4.5Z", shirt).detail(),
]

const alarmed_face: List<Part> = [
  shape(disc(2.5, -4.4, 3.9) + disc(2.5, 4.4, 3.9), shirt).detail(),
  shape(disc(2.5, -4.2, 1.3) + disc(2.5, 4.2, 1.3) + oval(10.0, 0.0, 2.8, 3.2), ink).detail(),
]

// His body, his head and then his cap.
pub fn seated_grandson(tandem: Tandem, grandson: Grandson) -> List<Figure> {
  angle = tandem.heading.angle()
  steering = angle_between(tandem.heading.unit(), tandem.front_wheel.unit())
  neck = point(104.0 - 5.0 * grandson.fluster, 17.0 * grandson.lean)
  head = Figure {
    parts: bare_head + if grandson.fluster > 0.45 { alarmed_face } else { smug_face },
    at: tandem.rear + neck.rotate(tandem.heading.unit()),
    angle: angle + 0.7 * grandson.lean,
  }

  body = Figure { parts: legs(grandson) + torso(grandson, steering), at: tandem.rear, angle }
  [body, head, cap(head, grandson)]
}

fn cap(head: Figure, grandson: Grandson) -> Figure {
  flight = grandson.cap else return Figure { ..head, parts: cap_parts }
  Figure {
    parts: cap_parts,
    at: flight.place(head.at),
    angle: head.angle + 2.0 * tau * flight.progress,
    scale: 1.0 + 0.8 * flight.height(),
  }
}

fn legs(grandson: Grandson) -> List<Part> {
  var parts = List<Part>()
  for side in sides {
    stroke = side * grandson.pedal_angle.sin()
    hip = point(88.0, side * 6.0)
    knee = point(106.0 + 6.0 * stroke, side * 16.0) + point(-18.0, side * 22.0) * grandson.fluster
    foot = point(98.0, side * 13.0).mix(point(104.0 + 9.0 * stroke, side * 54.0), grandson.fluster)
    toe = foot + polar(6.0, side * grandson.fluster)
    parts.push(tube(line([hip, knee, foot]), 6.5, skin))
    parts.push(tube(line([foot, toe]), 7.5, red))
    parts.push(tube(line([hip, hip.mix(knee, 0.55)]), 11.0, indigo))
  }

  parts
}

// His hands never leave the grips, though it's the grips that move them.
fn torso(grandson: Grandson, steering: F64) -> List<Part> {
  chest = point(99.0 - 3.0 * grandson.fluster, 10.0 * grandson.lean)
  across = polar(1.0, 0.3 * steering).perpendicular()
  var parts = List<Part>()
  for side in sides {
    shoulder = chest + across * (side * 15.0)
    hand = point(wheelbase, 0.0) + point(-5.0, side * 21.0).rotate(polar(1.0, steering))
    elbow = shoulder.mix(hand, 0.5) + across * (side * (5.0 + 8.0 * grandson.fluster))
    parts.push(tube(line([shoulder, elbow, hand]), 5.5, skin))
    parts.push(tube(line([shoulder, shoulder.mix(elbow, 0.4)]), 9.0, green))
  }

  back = [point(90.0, 0.0), chest - across * 11.0, chest + across * 11.0]
  parts.push(tube(line(back) + "Z", 13.0, shirt))
  parts
}

fn line(places: [Point]) -> Text { "M" + places.map(place => "{place.x} {place.y}").join(" L") }
