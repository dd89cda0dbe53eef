// A cloth is a motif, the dyes that it's printed in and the way that it repeats.
import json { Json }
import math { pi, tau }
import ./colors { green, indigo, ink, marigold, red, wax }
import ./motif { Motif }
import ./plane { Point, point, polar }

// The motif always has all three dyes. `echo` is for the lines that ripple out from it.
pub table Ground | label: Str | color: Literal | echo: Literal | outer: Str | middle: Str
    | inner: Str {
  lagoon   | "Lagoon"   | "#0b8472" | "#075c58" | indigo | red      | marigold
  midnight | "Midnight" | "#151a4e" | "#3a57b5" | red    | indigo   | marigold
  hibiscus | "Hibiscus" | "#a51650" | "#e2598a" | indigo | marigold | red
  saffron  | "Saffron"  | "#f8c63c" | "#e07c14" | red    | indigo   | marigold
  shea     | "Shea"     | "#fbf1d9" | "#7f9bd1" | indigo | red      | marigold
}

pub Ground is Json

// The dyes from his track inward.
pub fn Ground.dyes(self) -> List<Text> { [@outer, @middle, @inner] }

// The color inside her loop.
pub table plate_color(ground: Ground, is_accent: Bool) -> Str {
  :midnight or :hibiscus | false => green
  _                      | false => ink
  :hibiscus              | true  => ink
  :saffron               | true  => green
  _                      | true  => red
}

pub fn Ground.next(self) -> Ground { Ground.all[(Int(self) + 1) % Ground.all.size] }

// `tile` is the side of the square that repeats.
pub table Repeat | label: Str  | tile: F64 {
  half_drop      | "Half-drop" | 460.0
  mirror         | "Mirror"    | 560.0
  rosette        | "Rosette"   | 600.0
}

pub Repeat is Json

// What has been chosen for a cloth that isn't printed yet.
pub data Wish { ground: Ground? = none, repeat: Repeat? = none }

// Whatever the new wish leaves open stays as it was.
pub fn Wish.add(edit self, new: Wish) {
  if new.ground is not none { @ground = new.ground }
  if new.repeat is not none { @repeat = new.repeat }
}

pub data Cloth { motif: Motif, ground: Ground, repeat: Repeat }

// A large loop gets a larger repeat on the ground, or its lines would shrink to threads.
pub fn Cloth.scale(self) -> F64 { (@motif.radius / 260.0).clamp(1.0, 1.4) }

// One print of the motif. It can be moved, turned, mirrored and scaled, but never bent.
pub data Stamp {
  at: Point,
  radius: F64,
  angle: F64 = 0.0,
  is_mirrored: Bool = false,
  // An accent has its dyes in the opposite order, and an undyed ribbon.
  is_accent: Bool = false,
}

// The stamps in one tile. The first is the motif as it was ridden, at the origin.
pub fn Repeat.stamps(self) -> List<Stamp> {
  half = @tile / 2.0
  match self {
    :half_drop => [
      Stamp { at: point(0.0, 0.0), radius: 160.0 },
      Stamp { at: point(half, half), radius: 160.0, angle: pi },
      Stamp { at: point(half, 0.0), radius: 64.0, is_mirrored: true, is_accent: true },
      Stamp { at: point(0.0, half), radius: 64.0, is_mirrored: true, is_accent: true },
    ]
    :mirror => [
      Stamp { at: point(0.0, 0.0), radius: 140.0 },
      Stamp { at: point(half, 0.0), radius: 140.0, is_mirrored: true, is_accent: true },
      Stamp { at: point(0.0, half), radius: 140.0, angle: pi, is_mirrored: true, is_accent: true },
      Stamp { at: point(half, half), radius: 140.0, angle: pi },
    ] + ring(4, half / (2.0).sqrt(), 50.0)
    :rosette => [
      Stamp { at: point(0.0, 0.0), radius: 185.0 },
      Stamp { at: point(half, half), radius: 120.0, is_mirrored: true },
    ] + ring(12, 244.0, 57.0)
  }
}

// Every stamp that shows on ground reaching from the origin out to a corner, and as far each way.
pub fn Repeat.stamps_out_to(self, corner: Point) -> List<Stamp> {
  columns = (corner.x / @tile).to_int_clamped() + 2
  rows = (corner.y / @tile).to_int_clamped() + 2
  var stamps = List<Stamp>()
  for stamp in @stamps() {
    for row in -rows..=rows {
      for column in -columns..=columns {
        stamps.push(Stamp { ..stamp, at: stamp.at + point(F64(column), F64(row)) * @tile })
      }
    }
  }

  stamps.filter(it => it.at.x.abs() - it.radius < corner.x and it.at.y.abs() - it.radius < corner.y)
}

fn ring(count: Int, distance: F64, radius: F64) -> List<Stamp> {
  List.filled_by(count, i => {
    angle = tau * (F64(i) + 0.5) / F64(count)
    Stamp { at: polar(distance, angle), radius, angle, is_accent: true }
  })
}
