// A slow model of where the dye belongs, and loops to try it on. It knows nothing of outlines or
// winding numbers. A place is between the tracks if the frame swept over it more often one way than
// the other.
import ./drawing { Drawing }
import ./plane { Point, distance, distance_to_segment, point, polar }
import ./tandem { Tandem }
import ./track { Track }

// None of these is its own mirror image. `turns` is how often the frame goes round clockwise.
pub table Shape    | turns: F64 {
  lopsided         | 1.0
  counterclockwise | -1.0
  figure_eight     | 0.0
  pentagram        | 2.0
  let_go           | 0.75
  twice_round      | 2.0
}

pub fn Shape.stroke(self) -> List<Point> {
  corners: List<(Int, Int)> = match self {
    :lopsided => [(60, -150), (250, -150), (200, -40), (90, -70), (0, 60), (-20, -150), (60, -150)]
    :counterclockwise => [(-150, 140), (20, 140), (-190, -10), (-230, 140), (-150, 140)]
    :figure_eight => [(-140, 0), (-140, -90), (110, 60), (120, -50), (-140, 100), (-140, 0)]
    :pentagram => [(80, -40), (130, -40), (-70, 110), (10, -140), (70, 90), (-120, -40), (80, -40)]
    :let_go => [(-220, -30), (110, -30), (110, 90), (-50, 90), (-50, -130)]
    :twice_round => [(-200, 0), (80, 0), (0, 70), (-20, 0), (80, 0), (0, 70), (-20, 0), (50, 0)]
  }

  corners.map(((x, y)) => point(F64(x), F64(y)))
}

pub fn track_of(stroke: [Point]) -> Track {
  var drawing = Drawing(Track(Tandem()), stroke[0])
  for place in stroke { drawing.move_to(place) }
  drawing.release()
  drawing.ride.course()
}

// How often the first `length` units of the frame swept clockwise over a place, less the other way.
pub fn net_sweeps(track: Track, place: Point, length: F64) -> Int {
  var net = 0
  for i in 1..track.steps.size {
    (before, after) = (seen_from(track.steps[i - 1], place), seen_from(track.steps[i], place))
    if (before.y > 0.0) == (after.y > 0.0) { continue }
    ahead = before.mix(after, before.y / (before.y - after.y)).x
    if 0.0 < ahead < length {
      net += if before.y > 0.0 { 1 } else { -1 }
    }
  }

  net
}

// How far a place is ahead of her wheel, and how far to her right.
fn seen_from(tandem: Tandem, place: Point) -> Point {
  point(
    tandem.heading.unit().dot(place - tandem.rear),
    tandem.heading.unit().cross(place - tandem.rear),
  )
}

pub type Band = undyed | inner | middle | outer

fn band_at(track: Track, place: Point) -> Band {
  if net_sweeps(track, place, 130.0) == 0 { return :undyed }
  if net_sweeps(track, place, 65.0) != 0 { return :inner }
  if net_sweeps(track, place, 99.0) != 0 { :middle } else { :outer }
}

// A place that's well inside one band, and clear of both tyre marks and of the parked riders.
pub data Patch { at: Point, band: Band }

// Up to `count` patches of each band, from all round the ride. Undyed ones are close to the tracks.
pub fn patches(track: Track, count: Int) -> List<Patch> {
  var found = List<Patch>()
  for i, step in track.steps {
    at = step.rear.mix(step.front(), F64(i % 13) / 10.0) + polar(20.0, F64(i) * 2.4)
    if track.steps.any(it => distance(it.rear, at) < 12.0 or distance(it.front(), at) < 16.0) {
      continue
    }

    if distance_to_segment(at, track.end().rear, track.end().front()) < 60.0 { continue }
    band = band_at(track, at)
    around = List.filled_by(8, turn => at + polar(9.0, F64(turn) * 0.785))
    if around.all(place => band_at(track, place) == band) { found.push(Patch { at, band }) }
  }

  Band.all.flat_map(band => {
    alike = found.filter(patch => patch.band == band)
    kept = min(count, alike.size)
    List.filled_by(kept, i => alike[i * alike.size / kept])
  })
}

test "every loop has patches of every band to look at" (shape: Shape) {
  expect patches(track_of(shape.stroke()), 6).size == 4 * 6
}
