// The ground of a cloth, behind its motifs.
import browser
import ../cloth { Cloth, Stamp }
import ../crackle { veins }
import ../plane { point }
import ./block { as_ridden, move_onto }
import ./pens { Pen, blank, path_through, paths_through, stroke, thinned, tiled }

const echoes = 7
const echo_spacing = 11.0
const echo_width = 3.6

// The ground's tile has this many pixels to a unit.
const sharpness = 2.0

pub fn dyed_ground(cloth: Cloth) -> CanvasPattern {
  half = cloth.repeat.tile / 2.0
  pixels = (cloth.repeat.tile * sharpness).to_int_clamped()
  pen = blank(pixels, pixels, sharpness)
  pen.fill_style = cloth.ground.color
  pen.fill_rect(-half, -half, 2.0 * half, 2.0 * half)
  paint_echoes(pen, cloth)
  stroke(pen, paths_through(veins(half, 1100.0)), 0.6, "rgb(18 20 58 / 0.3)")
  tiled(pen, cloth.repeat.tile)
}

// Even the ground comes from his track. Ever narrower strokes along it leave rings like ripples.
fn paint_echoes(pen: Pen, cloth: Cloth) {
  outline = rough_outline(cloth)
  reach = cloth.repeat.tile / 2.0 + F64(echoes + 1) * echo_spacing
  stamps = cloth.repeat.stamps_out_to(point(reach, reach))
  for ring in reverse 1..=echoes {
    width = 2.0 * F64(ring) * echo_spacing
    stroke_each(pen, outline, stamps, width + 2.0 * echo_width, cloth.ground.echo)
    stroke_each(pen, outline, stamps, width, cloth.ground.color)
  }
}

// His track at the size of a stamp whose radius is 1.
fn rough_outline(cloth: Cloth) -> Path2D {
  ridden = as_ridden(cloth.motif)
  path_through(thinned(cloth.motif.his).map(place => (place - ridden.at) / ridden.radius))
}

fn stroke_each(pen: Pen, outline: Path2D, stamps: [Stamp], width: F64, color: Str) {
  for stamp in stamps {
    pen.save()
    move_onto(pen, stamp)
    stroke(pen, outline, width / stamp.radius, color)
    pen.restore()
  }
}
