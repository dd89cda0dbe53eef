// A motif that has been painted once, like a printer's block, so that it's cheap to stamp.
import browser
import ../motif { Motif }
import ./flood { paint_flood }
import ./pens { Pen, blank, path_through }
import ./tyres { paint_tracks }

const pixels = 1024

// His ribbon overhangs his track by this much.
const margin = 12.0

pub fn carve(motif: Motif, dyes: [Text]) -> HTMLCanvasElement {
  pen = blank(pixels, pixels, F64(pixels) / (2.0 * reach(motif)))
  pen.translate(-motif.middle.x, -motif.middle.y)
  paint_flood(pen, motif, dyes)
  paint_tracks(pen, motif.hers, motif.his)
  pen.canvas
}

// How far a motif's block reaches from its middle, where it was ridden.
pub fn reach(motif: Motif) -> F64 { motif.radius + margin }

// Shows the dye part of the way from her track to his.
pub fn paint_spreading(pen: Pen, motif: Motif, block: HTMLCanvasElement, share: F64) {
  corner = motif.middle - reach(motif)
  pen.save()
  pen.clip(path_through(motif.flood_to(share)))
  pen.draw_image(block, corner.x, corner.y, 2.0 * reach(motif), 2.0 * reach(motif))
  pen.restore()
  paint_tracks(pen, motif.hers, motif.his)
}
