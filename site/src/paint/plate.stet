// On the cloth, the inside of her loop is filled in. Otherwise a large, calm loop, whose two tracks
// lie close together, would print as no more than a thread.
import browser
import ../colors { wax }
import ../motif { Motif }
import ./block { blank_block }
import ./pens { dot, fill, path_through, thinned }

const ring_spacing = 30.0

// The plate has rings of her dotted line, each smaller than the last.
pub fn cast_plate(motif: Motif, color: Str) -> HTMLCanvasElement {
  pen = blank_block(motif, 768)
  edge = thinned(motif.her_loop())
  fill(pen, path_through(edge), color)
  pen.clip(path_through(edge))
  rings = (motif.radius / ring_spacing).to_int_clamped(high: 14)
  for ring in 2..rings {
    smaller = edge.map(place => motif.middle.mix(place, F64(ring) / F64(rings)))
    dot(pen, path_through(smaller), 4.5, 12.0, wax)
  }

  pen.canvas
}
