// Grandmother from above. Her parts are constants that are fixed to the frame, so she can't wobble.
import math { tau }
import ../colors { ink, marigold, red, silver, skin, wax }
import ../plane { point, polar }
import ../tandem { Tandem }
import ./figure { Figure, Part, disc, oval, printed, shape, tube }

const dress: List<Part> = [
  shape(frill(24.0, 36.0, 18), wax),
  printed(disc(24.0, 0.0, 34.0)),
  tube("M30 -21 L47 -20 L59 -7 M30 21 L47 20 L59 7", 6.5, skin),
  printed(oval(27.0, 0.0, 13.0, 21.0)),
  printed(disc(30.0, -21.0, 8.5) + disc(30.0, 21.0, 8.5)),
]

const handbag: List<Part> = [
  shape("M62 -14 H70 Q74 -14 74 -10 V10 Q74 14 70 14 H62 Q58 14 58 10 V-10 Q58 -14 62 -14Z", red),
  tube("M67 -12 V12", 1.6, marigold).detail(),
  shape(disc(67.0, 0.0, 2.6), marigold).detail(),
  shape(disc(59.0, -6.0, 3.6) + disc(59.0, 6.0, 3.6), skin),
]

const head: List<Part> = [
  shape(oval(31.0, 0.0, 10.0, 13.5), silver),
  shape(oval(37.0, 0.0, 12.0, 10.5), skin),
  shape(
    "M33 0 Q33 -9 29 -13 Q24 -19 17 -14 Q9 -13 10 -5 Q5 0 10 5 Q9 13 17 14 Q24 19 29 13 Q33 9 33 0Z",
    marigold,
  ),
  tube("M30 -4 L18 -13 M29 -1.5 L11 -5 M29 1.5 L11 5 M30 4 L18 13", 1.2, red).detail(),
  tube(disc(39.0, -4.4, 3.6) + disc(39.0, 4.4, 3.6), 1.2, wax).detail(),
  tube("M38.6 -6 Q40.4 -4.4 38.6 -2.8 M38.6 6 Q40.4 4.4 38.6 2.8", 1.1, ink).detail(),
  tube("M44.6 -3 Q47 0 44.6 3", 1.2, ink).detail(),
]

pub fn seated_grandmother(tandem: Tandem) -> Figure {
  Figure { parts: dress + handbag + head, at: tandem.rear, angle: tandem.heading.angle() }
}

// A round, scalloped hem, whose middle is `x` along the frame.
fn frill(x: F64, radius: F64, scallops: Int) -> Text {
  var path = "M{x + radius} 0"
  for i in 1..=scallops {
    end = point(x, 0.0) + polar(radius, tau * F64(i) / F64(scallops))
    path.add(" A7 7 0 0 1 {end.x} {end.y}")
  }

  path
}
