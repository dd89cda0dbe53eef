// All that a cloth is ridden from. Replaying a sketch rides the same tracks again.
import ./flower { Flower, Times }
import ./plane { Point }

// No field has a default, since leaving one out would ride another track.
pub data Sketch {
  // Where the pointer went during each press.
  strokes: List<List<Point>>,
  // Whether it was closed by letting go inside the red ring.
  has_seam: Bool,
  // If there's one of these, the strokes are a motion.
  flower: Flower?,
}

pub fn Sketch.times(self) -> Times { @flower?.times else 1 }

// The same motion at another count. Returns none if it isn't a motion.
pub fn Sketch.at_count(self, times: Times) -> Sketch? {
  flower = try @flower
  Sketch { strokes: @strokes, has_seam: false, flower: Flower { ..flower, times } }
}
