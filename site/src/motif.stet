// The shape that one closed loop gives to a cloth. Every line in it comes from the track.
import ./drawing { meeting_distance, meets_itself }
import ./plane { Point, distance }
import ./rings { home_radius }
import ./tandem { Tandem }
import ./track { Track }

const rib_spacing = 24.0

// `middle` and `radius` describe a circle that holds both tracks.
pub type Motif {
  pub readonly track: Track,
  pub readonly hers: List<Point>,
  pub readonly his: List<Point>,
  pub readonly middle: Point,
  pub readonly radius: F64,
}
  // The two lines of a motif are where the two tyres went, step for step.
  claim identical(@hers, @track.steps.map(step => step.rear))
  claim identical(@his, @track.steps.map(step => step.front()))

pub fn Motif.new(track: Track) -> Motif {
  claim identical(result.track, track)

  hers = track.steps.map(step => step.rear)
  his = track.steps.map(step => step.front())
  (middle, radius) = circle_round(hers + his)
  Motif { track, hers, his, middle, radius }
}

// The line that's drawn by a point on the frame, from 0 at her wheel to 1 at his.
pub fn Motif.line_at(self, share: F64) -> List<Point> {
  List.filled_by(@hers.size, i => @hers[i].mix(@his[i], share))
}

// The edge of the space from her track out to that line. It goes out along one and back along the
// other, so filling by winding number leaves out whatever they both go round, however they tangle.
pub fn Motif.flood_to(self, share: F64) -> List<Point> { @line_at(share) + @hers.reversed() }

// Where the frame lay, at even distances along his track. At a sharp turn these spread like a fan.
pub fn Motif.ribs(self) -> List<Tandem> {
  var ribs = List<Tandem>(), traveled = 0.0
  for i in 1..@his.size {
    traveled += distance(@his[i - 1], @his[i])
    if traveled >= rib_spacing {
      traveled -= rib_spacing
      ribs.push(@track.steps[i])
    }
  }

  ribs
}

// The longest stretch of her track that ends where it began, which leaves out any loose ends.
pub fn Motif.her_loop(self) -> [Point] {
  // She can stop beside her dots once his ribbon overlaps, and then has no loose ends.
  ends_near_start = distance(@hers[0], @track.end().rear) <= 2.0 * home_radius
  if ends_near_start and not meets_itself(@track.steps) { return @hers }

  var start = 0, length = 0
  for first in 0..@hers.size by 3 {
    for last in first + length..@hers.size {
      // The line may have met itself at the step before or after `first`, which is 2 units away.
      if distance(@hers[first], @hers[last]) < meeting_distance + 3.0 {
        (start, length) = (first, last - first)
      }
    }
  }

  @hers[start..start + length + 1]
}

// How large a circle fits at the middle without touching either track.
pub fn Motif.clearing(self) -> F64 {
  (@hers + @his).map(place => distance(@middle, place)).min() else panic("a track is never empty")
}

// Ever smaller moves toward the farthest place close in on the smallest circle that holds them all.
fn circle_round(places: [Point]) -> (Point, F64) {
  var middle = places[0]
  for round in 2..200 {
    middle = middle.mix(farthest(places, middle), 1.0 / F64(round))
  }

  (middle, distance(middle, farthest(places, middle)))
}

fn farthest(places: [Point], from: Point) -> Point {
  places.max_by(place => (place - from).length_squared()) else panic("a track is never empty")
}
