// Paints cut-paper figures.
import browser
import ../art/figure { Figure, Part }
import ../colors { ink, wax }
import ./pens { Pen, fill, stroke }

const outline = 1.2
const pale_edge = 5.0
const dark_edge = 6.0

// A pale edge and a shadow keep Grandmother from vanishing into the cloth that she's wearing.
pub fn paint_backing(pen: Pen, figures: [Figure]) {
  pen.save()
  pen.translate(4, 6)
  paint_silhouettes(pen, figures, "rgb(18 20 58 / 0.13)")
  pen.restore()
  paint_silhouettes(pen, figures, wax)
}

// On a busy cloth, the pale edge needs a dark one round it. That grows as `share` goes from 0 to 1.
pub fn paint_shadow(pen: Pen, figures: [Figure], share: F64) {
  pen.save()
  pen.translate(2.0 * share, 3.0 * share)
  paint_silhouettes(pen, figures, ink, edge: pale_edge + dark_edge * share)
  pen.restore()
}

// Without a print, the dress is undyed.
pub fn paint_figures(pen: Pen, figures: [Figure], print: CanvasPattern?) {
  for_each_part(pen, figures, part => {
    path = Path2D(part.path)
    if not part.is_detail { stroke(pen, path, part.width + 2.0 * outline, ink) }
    match part.paint {
      :color(color) if part.width > 0.0 => stroke(pen, path, part.width, color)
      :color(color) => fill(pen, path, color)
      :print => {
        if print is some(pattern) { pen.fill_style = pattern } else { pen.fill_style = "white" }
        pen.fill(path)
      }
    }
  })
}

fn paint_silhouettes(pen: Pen, figures: [Figure], color: Str, edge: F64 = pale_edge) {
  for_each_part(pen, figures, part => {
    if not part.is_detail {
      stroke(pen, Path2D(part.path), part.width + 2.0 * edge, color)
    }
  })
}

fn for_each_part(pen: Pen, figures: [Figure], paint: fn(Part)) {
  for figure in figures {
    pen.save()
    pen.translate(figure.at.x, figure.at.y)
    pen.rotate(figure.angle)
    pen.scale(figure.scale, figure.scale)
    for part in figure.parts { paint(part) }
    pen.restore()
  }
}
