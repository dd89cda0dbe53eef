// A motif that has been painted once, like a printer's block, so that it's cheap to stamp.
import browser
import ../cloth { Stamp }
import ../motif { Motif }
import ./flood { paint_flood }
import ./pens { Pen, blank }
import ./tyres { paint_tracks }

// A block reaches this far beyond the tracks, which holds his ribbon with a little to spare.
const margin = 12.0

pub fn carve(
  motif: Motif,
  dyes: [Text],
  ribbon_color: Str,
  pixels: Int = 1024,
) -> HTMLCanvasElement {
  pen = blank_block(motif, pixels)
  if not dyes.is_empty() { paint_flood(pen, motif, dyes) }
  paint_tracks(pen, motif.hers, motif.his, ribbon_color: ribbon_color)
  pen.canvas
}

// A pen whose canvas just holds the motif, where it was ridden.
pub fn blank_block(motif: Motif, pixels: Int) -> Pen {
  pen = blank(pixels, pixels, F64(pixels) / (2.0 * as_ridden(motif).radius))
  pen.translate(-motif.middle.x, -motif.middle.y)
  pen
}

// The stamp that lies exactly on the tracks.
pub fn as_ridden(motif: Motif) -> Stamp {
  Stamp { at: motif.middle, radius: motif.radius + margin }
}

pub fn press(pen: Pen, image: HTMLCanvasElement, stamp: Stamp) {
  pen.save()
  move_onto(pen, stamp)
  pen.image_smoothing_quality = :medium
  pen.draw_image(image, -1, -1, 2, 2)
  pen.restore()
}

// Afterward the stamp is the circle of radius 1 round the pen's origin.
pub fn move_onto(pen: Pen, stamp: Stamp) {
  pen.translate(stamp.at.x, stamp.at.y)
  pen.rotate(stamp.angle)
  pen.scale(if stamp.is_mirrored { -stamp.radius } else { stamp.radius }, stamp.radius)
}
