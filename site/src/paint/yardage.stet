// Prints a cloth over as much ground as is asked for.
import browser
import ../cloth { Cloth, Stamp }
import ../colors { marigold, wax }
import ../crackle { veins }
import ../plane { Point, point }
import ../printing { eased }
import ./block { as_ridden, carve, move_onto, press }
import ./pens { Pen, blank, circle, path_through, paths_through, stroke }

const echoes = 7
const echo_spacing = 11.0
const echo_width = 3.6

// The ground's tile has this many pixels to a unit.
const sharpness = 2.0

const dress_scale = 0.22
const dress_pixels = 320

// Everything that it takes to print a cloth.
pub type Bolt {
  pub readonly cloth: Cloth,
  undyed_block: HTMLCanvasElement,
  main_block: HTMLCanvasElement,
  accent_block: HTMLCanvasElement,
  ground: CanvasPattern,
  // A motif with an empty middle holds a small copy of itself, which is this share of its size.
  heart: F64?,
}

pub fn Bolt.new(cloth: Cloth) -> Bolt {
  room = (cloth.motif.clearing() - 16.0) / as_ridden(cloth.motif).radius
  Bolt {
    cloth,
    undyed_block: carve(cloth.motif, [], marigold),
    main_block: carve(cloth.motif, cloth.ground.dyes(), marigold),
    accent_block: carve(cloth.motif, cloth.ground.dyes().reversed(), wax),
    ground: dyed_ground(cloth),
    heart: if room > 0.12 { room } else { none },
  }
}

// Shows the motif where it was ridden, with the dye this share of the way from her track to his.
pub fn Bolt.flood(self, pen: Pen, share: F64) {
  ridden = as_ridden(@cloth.motif)
  pen.save()
  if share < 1.0 {
    press(pen, @undyed_block, ridden)
    pen.clip(path_through(thinned(@cloth.motif.flood_to(share))))
  }

  press(pen, @main_block, ridden)
  pen.restore()
}

// Shows the motif this share of the way from where it was ridden to its place in the repeat.
pub fn Bolt.settle(self, pen: Pen, share: F64) {
  ridden = as_ridden(@cloth.motif)
  laid_radius = @cloth.repeat.stamps()[0].radius * @cloth.scale()
  radius = ridden.radius * (1.0 - share) + laid_radius * share
  @print(pen, Stamp { at: ridden.at * (1.0 - share), radius }, heart_grown: share)
}

// The cloth spreads in a ring from the origin, and has covered the corner when the share is 1.
pub fn Bolt.unroll(self, pen: Pen, corner: Point, share: F64 = 1.0) {
  front = share * (corner.length() + 450.0)
  pen.fill_style = @ground
  pen.fill(circle(point(0.0, 0.0), front))
  for stamp in @cloth.repeat.stamps_out_to(corner) {
    away = stamp.at.length()
    grown = if away == 0.0 { 1.0 } else { eased((front - away) / 250.0) }
    if grown > 0.0 {
      @print(pen, Stamp { ..stamp, radius: stamp.radius * grown, angle: stamp.angle + grown - 1.0 })
    }
  }
}

// The cloth at the size that suits a dress.
pub fn Bolt.dress_length(self) -> CanvasPattern {
  tile = @cloth.repeat.tile
  pen = blank(dress_pixels, dress_pixels, F64(dress_pixels) / tile)
  @unroll(pen, point(tile, tile) / 2.0)
  tiled(pen, tile * dress_scale)
}

fn Bolt.print(self, pen: Pen, stamp: Stamp, heart_grown: F64 = 1.0) {
  press(pen, if stamp.is_accent { @accent_block } else { @main_block }, stamp)
  share = @heart else return
  heart = Stamp {
    ..stamp,
    radius: stamp.radius * share * heart_grown,
    is_mirrored: not stamp.is_mirrored,
  }

  press(pen, if stamp.is_accent { @main_block } else { @accent_block }, heart)
}

fn dyed_ground(cloth: Cloth) -> CanvasPattern {
  half = cloth.repeat.tile / 2.0
  pixels = (cloth.repeat.tile * sharpness).to_int_clamped()
  pen = blank(pixels, pixels, sharpness)
  pen.fill_style = cloth.ground.color
  pen.fill_rect(-half, -half, 2.0 * half, 2.0 * half)
  paint_echoes(pen, cloth)
  stroke(pen, paths_through(veins(half, 1100.0)), 0.6, "rgb(18 20 58 / 0.3)")
  tiled(pen, cloth.repeat.tile)
}

// Repeats a pen's square canvas, with one tile centered on the origin.
fn tiled(pen: Pen, side: F64) -> CanvasPattern {
  scale = side / F64(pen.canvas.width)
  pattern = pen.create_pattern(pen.canvas, "repeat") else panic("the tile is empty")
  pattern.set_transform(a: scale, d: scale, e: -side / 2.0, f: -side / 2.0)
  pattern
}

// Even the ground comes from his track. Ever narrower strokes along it leave rings like ripples.
fn paint_echoes(pen: Pen, cloth: Cloth) {
  outline = rough_outline(cloth)
  reach = cloth.repeat.tile / 2.0 + F64(echoes + 1) * echo_spacing
  stamps = cloth.repeat.stamps_out_to(point(reach, reach))
  for ring in reverse 1..=echoes {
    width = 2.0 * F64(ring) * echo_spacing
    stroke_each(pen, outline, stamps, width + 2.0 * echo_width, cloth.ground.echo)
    stroke_each(pen, outline, stamps, width, cloth.ground.color)
  }
}

// His track at the size of a stamp whose radius is 1.
fn rough_outline(cloth: Cloth) -> Path2D {
  ridden = as_ridden(cloth.motif)
  path_through(thinned(cloth.motif.his).map(place => (place - ridden.at) / ridden.radius))
}

// The same line with few enough points to paint many times over.
fn thinned(line: [Point]) -> List<Point> {
  var places = List<Point>()
  for i in 0..line.size by 3 + line.size / 2000 { places.push(line[i]) }
  places
}

fn stroke_each(pen: Pen, outline: Path2D, stamps: [Stamp], width: F64, color: Str) {
  for stamp in stamps {
    pen.save()
    move_onto(pen, stamp)
    stroke(pen, outline, width / stamp.radius, color)
    pen.restore()
  }
}
