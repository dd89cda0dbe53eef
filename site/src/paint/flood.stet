// Floods the space between the two tracks with dye.
import browser
import ../colors { indigo, ink, marigold, red, wax }
import ../crackle { veins }
import ../motif { Motif }
import ./pens { Pen, circle, fill, path_through, paths_through, stroke }

// How far along the frame each dye reaches, from the outermost to the innermost.
const reaches = [1.0, 0.76, 0.5]

// The dyes are given from his track inward.
pub fn paint_flood(pen: Pen, motif: Motif, dyes: [Text]) {
  pen.save()
  pen.clip(path_through(motif.flood_to(1.0)))
  for i, dye in dyes {
    band = path_through(motif.flood_to(reaches[i]))
    fill(pen, band, dye)
    if dye == red { paint_crackle(pen, motif, band) }
  }

  paint_wax_lines(pen, motif)
  pen.restore()
}

fn paint_crackle(pen: Pen, motif: Motif, band: Path2D) {
  pen.save()
  pen.clip(band)
  pen.translate(motif.middle.x, motif.middle.y)
  stroke(pen, paths_through(veins(motif.radius, 330.0)), 1.0, "#5c1018")
  pen.restore()
}

// The wax marks where the frame lay, and keeps each dye from the next.
fn paint_wax_lines(pen: Pen, motif: Motif) {
  ribs = motif.ribs()
  stroke(
    pen,
    paths_through(ribs.map(rib => [rib.rear.mix(rib.front(), reaches[1]), rib.front()])),
    2.2,
    wax,
  )
  for rib in ribs { fill(pen, circle(rib.rear.mix(rib.front(), 0.63), 2.8), wax) }
  for share in reaches[1..] {
    line = path_through(motif.line_at(share))
    stroke(pen, line, 5.5, ink)
    stroke(pen, line, 2.5, wax)
  }
}
