// Prints a cloth over as much ground as is asked for.
import browser
import ../cloth { Cloth, Stamp, plate_color }
import ../colors { marigold, wax }
import ../easing { eased }
import ../graphics
import ../plane { Point, point }
import ./block { as_ridden, carve, move_onto, press }
import ./pens { Pen, blank, circle, is_corner_painted, path_through, thinned, tiled }
import ./plate { cast_plate }
import ./ripples { dyed_ground }

const dress_scale = 0.22
const dress_pixels = 320

// Everything that it takes to print a cloth.
pub type Bolt {
  pub readonly cloth: Cloth,
  undyed_block: HTMLCanvasElement,
  main_block: HTMLCanvasElement,
  accent_block: HTMLCanvasElement,
  main_plate: HTMLCanvasElement,
  accent_plate: HTMLCanvasElement,
  ground: CanvasPattern,
  // A motif with an empty middle holds a small copy of itself, which is this share of its size.
  heart: F64?,
  losses_before: Int,
}

pub fn Bolt.new(cloth: Cloth) -> Bolt {
  room = (cloth.motif.clearing() - 16.0) / as_ridden(cloth.motif).radius
  Bolt {
    cloth,
    undyed_block: carve(cloth.motif, [], marigold),
    main_block: carve(cloth.motif, cloth.ground.dyes(), marigold),
    accent_block: carve(cloth.motif, cloth.ground.dyes().reversed(), wax),
    main_plate: cast_plate(cloth.motif, plate_color(cloth.ground, false)),
    accent_plate: cast_plate(cloth.motif, plate_color(cloth.ground, true)),
    ground: dyed_ground(cloth),
    heart: if room > 0.12 { room } else { none },
    losses_before: graphics.losses,
  }
}

// Whether its paint is still there. The page only hears of a loss some time after it.
pub fn Bolt.is_intact(self) -> Bool {
  pen = blank(1, 1, 1.0)
  pen.fill_style = @ground
  pen.fill_rect(-1, -1, 2, 2)
  @losses_before == graphics.losses and is_corner_painted(pen)
}

// Shows the motif where it was ridden, with the dye this share of the way from her track to his.
pub fn Bolt.flood(self, pen: Pen, share: F64) {
  ridden = as_ridden(@cloth.motif)
  pen.save()
  if share < 1.0 {
    press(pen, @undyed_block, ridden)
    pen.clip(path_through(thinned(@cloth.motif.flood_to(share))))
  }

  press(pen, @main_block, ridden)
  pen.restore()
}

// Shows the motif this share of the way from where it was ridden to its place in the repeat.
pub fn Bolt.settle(self, pen: Pen, share: F64) {
  ridden = as_ridden(@cloth.motif)
  laid_radius = @cloth.repeat.stamps()[0].radius * @cloth.scale()
  radius = ridden.radius * (1.0 - share) + laid_radius * share
  @print(pen, Stamp { at: ridden.at * (1.0 - share), radius }, filling: share)
}

// The cloth spreads in a ring from the origin, and has covered the corner when the share is 1.
pub fn Bolt.unroll(self, pen: Pen, corner: Point, share: F64 = 1.0) {
  front = share * (corner.length() + 450.0)
  pen.fill_style = @ground
  pen.fill(circle(point(0.0, 0.0), front))
  for stamp in @cloth.repeat.stamps_out_to(corner) {
    away = stamp.at.length()
    grown = if away == 0.0 { 1.0 } else { eased((front - away) / 250.0) }
    if grown > 0.0 {
      @print(pen, Stamp { ..stamp, radius: stamp.radius * grown, angle: stamp.angle + grown - 1.0 })
    }
  }
}

// The cloth at the size that suits a dress.
pub fn Bolt.dress_length(self) -> CanvasPattern {
  tile = @cloth.repeat.tile
  pen = blank(dress_pixels, dress_pixels, F64(dress_pixels) / tile)
  @unroll(pen, point(tile, tile) / 2.0)
  tiled(pen, tile * dress_scale)
}

// `filling` fades in the plate and the heart, which the motif didn't have where it was ridden.
fn Bolt.print(self, pen: Pen, stamp: Stamp, filling: F64 = 1.0) {
  pen.global_alpha = filling
  press(pen, if stamp.is_accent { @accent_plate } else { @main_plate }, stamp)
  if @heart is some(share) {
    heart = Stamp { ..stamp, radius: stamp.radius * share }
    press(pen, if stamp.is_accent { @main_plate } else { @accent_plate }, heart)
    press(pen, if stamp.is_accent { @main_block } else { @accent_block }, heart)
  }

  pen.global_alpha = 1
  press(pen, if stamp.is_accent { @accent_block } else { @main_block }, stamp)
}
