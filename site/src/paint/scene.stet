// Paints everything that moves over the ground.
import browser
import ../art/bicycle { bicycle }
import ../art/boy { seated_grandson }
import ../art/grandmother { seated_grandmother }
import ../colors { green, red, wax }
import ../drawing { Drawing }
import ../grandson { Grandson }
import ../outing { Outing }
import ../plane { Point }
import ../ride { Ride }
import ../rings { home_radius, pickup_radius }
import ../timetable { Phase }
import ./figures { paint_backing, paint_figures, paint_shadow }
import ./pens { Pen, circle, dot, fill, path_through, stroke }
import ./tyres { paint_dry_tracks, paint_tracks }
import ./yardage { Bolt }

pub fn paint_scene(
  pen: Pen,
  outing: Outing,
  grandson: Grandson,
  bolt: Bolt?,
  dress: CanvasPattern?,
) {
  match outing.activity {
    :strolling(ride) => paint_dry_tracks(pen, ride.behind())
    :dyeing(drawing) | :finishing(drawing, _) | :retrying(drawing) => {
      paint_chalk_line(pen, outing.guide())
      paint_wet_tracks(pen, drawing.ride)
    }
    :teaching(_, ride, _) => {
      paint_chalk_line(pen, ride.course().steps.map(step => step.rear))
      paint_wet_tracks(pen, ride)
    }
    :celebrating(ride, _) => {
      if bolt is some(new) { paint_new_motif(pen, new, outing.activity.phase()) }
      paint_dry_tracks(pen, ride.behind())
    }
  }

  tandem = outing.tandem()
  figures = bicycle(tandem) + [seated_grandmother(tandem)] + seated_grandson(tandem, grandson)
  if bolt is not none
      and not outing.activity.has_wet_tyres()
      and outing.activity.phase() is :repeating(share) {
    paint_shadow(pen, figures, share)
  }

  paint_backing(pen, figures)
  paint_figures(pen, figures, dress)
  if outing.activity.drawing() is some(drawing) and not drawing.is_motion() {
    paint_rings(pen, drawing)
  }
}

fn paint_wet_tracks(pen: Pen, ride: Ride) {
  paint_tracks(pen, ride.behind().map(step => step.rear), ride.behind().map(step => step.front()))
}

// This is the line that a pointer would have to draw, for a lesson or the rest of a flower.
fn paint_chalk_line(pen: Pen, line: [Point]) {
  stroke(pen, path_through(line), 2.5, "rgb(31 42 112 / 0.3)")
}

fn paint_new_motif(pen: Pen, bolt: Bolt, phase: Phase) {
  match phase {
    :flooding(share) => bolt.flood(pen, share)
    :settling(share) => bolt.settle(pen, share)
    :repeating(_) => {}
  }
}

// One ring shows where the loop closes, and another where to pick her up if she's waiting.
fn paint_rings(pen: Pen, drawing: Drawing) {
  home = circle(drawing.home, home_radius)
  fill(pen, home, "rgb(207 52 32 / 0.14)")
  stroke(pen, home, 6.0, wax)
  stroke(pen, home, 3.0, red)
  if drawing.stage == :waiting {
    dot(pen, circle(drawing.last_seen, pickup_radius), 4.0, 9.0, green)
  }
}
