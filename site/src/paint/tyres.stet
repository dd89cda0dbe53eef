// The marks that the two tyres leave.
import browser
import ../activity { dry_steps }
import ../colors { indigo, ink, marigold, red, wax }
import ../plane { Point }
import ../tandem { Tandem }
import ./pens { Pen, dot, path_through, stroke }

const scallop_spacing = 12.0

// Hers is a neat dotted line, and his is a broad scalloped ribbon.
pub fn paint_tracks(pen: Pen, hers: [Point], his: [Point], ribbon_color: Str = marigold) {
  ribbon = path_through(his)
  dot(pen, ribbon, 20.0, scallop_spacing, ink)
  dot(pen, ribbon, 15.5, scallop_spacing, ribbon_color)
  dot(pen, ribbon, 5.5, scallop_spacing, red)

  line = path_through(hers)
  stroke(pen, line, 11.0, wax)
  dot(pen, line, 5.5, 9.0, indigo)
}

// Dry tyres leave only faint marks, which fade away behind them.
pub fn paint_dry_tracks(pen: Pen, steps: [Tandem]) {
  pen.save()
  pen.line_cap = :butt
  for first in 0..steps.size by 8 {
    stretch = steps[first..min(first + 9, steps.size)]
    pen.global_alpha = 0.8 * max(0.0, 1.0 - F64(steps.size - first) / F64(dry_steps))
    his = path_through(stretch.map(step => step.front()))
    stroke(pen, his, 11.0, wax)
    stroke(pen, his, 7.0, marigold)
    hers = path_through(stretch.map(step => step.rear))
    stroke(pen, hers, 5.0, wax)
    stroke(pen, hers, 2.0, indigo)
  }

  pen.restore()
}
