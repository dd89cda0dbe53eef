// Grandmother from the front, in her latest dress. The origin is at her waist.
import ../colors { ink, marigold, red, silver, skin, wax }
import ./figure { Part, disc, oval, printed, shape, tube }

pub const height = 300.0

const dress: List<Part> = [
  shape(oval(-15.0, 136.0, 12.0, 5.5) + oval(15.0, 136.0, 12.0, 5.5), red),
  printed(
    "M-38 84 Q-48 108 -68 126 Q-52 136 -34 130 Q-17 139 0 132 Q17 139 34 130 Q52 136 68 126 Q48 108 38 84Z"
  ),
  printed("M-34 4 Q-54 40 -39 90 Q0 102 39 90 Q54 40 34 4Z"),
  printed(
    "M-30 -4 Q-48 8 -57 28 Q-42 37 -28 32 Q-14 41 0 35 Q14 41 28 32 Q42 37 57 28 Q48 8 30 -4Z"
  ),
  shape("M-8 -76 V-64 L-24 -58 V-36 H24 V-58 L8 -64 V-76Z", skin),
  printed("M-36 -56 L-19 -60 Q0 -30 19 -60 L36 -56 Q40 -24 30 -2 Q0 5 -30 -2 Q-40 -24 -36 -56Z"),
  tube("M-48 -34 L-52 -10 L-10 8 M48 -34 L52 -10 L10 8", 11.0, skin),
  printed("M-29 -58 Q-50 -76 -64 -54 Q-74 -36 -60 -24 Q-46 -20 -36 -28 Q-28 -42 -29 -58Z"),
  printed("M29 -58 Q50 -76 64 -54 Q74 -36 60 -24 Q46 -20 36 -28 Q28 -42 29 -58Z"),
  tube("M-11 -62 Q0 -44 11 -62", 3.0, marigold),
]

const handbag: List<Part> = [
  tube("M-13 30 Q-13 8 0 8 Q13 8 13 30", 2.5, marigold),
  shape("M-19 27 H19 L24 54 Q24 58 20 58 H-20 Q-24 58 -24 54Z", red),
  tube("M-20 36 Q0 46 20 36", 1.2, ink).detail(),
  shape(disc(0.0, 41.0, 3.0), marigold),
  shape(disc(-7.0, 9.0, 6.0) + disc(7.0, 9.0, 6.0), skin),
]

const head: List<Part> = [
  printed(
    "M-18 -96 Q-50 -102 -48 -122 Q-40 -138 -24 -134 Q-14 -150 4 -141 Q24 -150 34 -134 Q54 -130 48 -113 Q38 -100 18 -96Z"
  ),
  shape(oval(0.0, -95.0, 23.0, 10.0), silver),
  tube(disc(-21.0, -77.0, 4.5) + disc(21.0, -77.0, 4.5), 1.8, marigold),
  shape(oval(0.0, -88.0, 19.0, 21.0), skin),
  printed("M-23 -97 Q-28 -120 0 -122 Q28 -120 23 -97 Q10 -100 0 -107 Q-10 -100 -23 -97Z"),
  tube(disc(-8.5, -89.0, 6.5) + disc(8.5, -89.0, 6.5) + "M-2 -90 H2", 1.5, wax).detail(),
  tube("M-12 -89.5 Q-8.5 -86 -5 -89.5 M12 -89.5 Q8.5 -86 5 -89.5", 1.5, ink).detail(),
  tube("M-3 -81 Q0 -79 3 -81 M-7 -76 Q0 -70 7 -76", 1.4, ink).detail(),
]

pub const parts: List<Part> = dress + handbag + head
