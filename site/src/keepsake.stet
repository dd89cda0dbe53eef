// A cloth as it's saved. Only the pointer's strokes are kept, so even a saved cloth has to be
// ridden.
import json { Json }
import ./cloth { Cloth, Ground, Repeat }
import ./drawing { replay }
import ./flower { Flower }
import ./motif { Motif }
import ./plane { Point, is_within }

// Saved text can be edited, and a stroke that's far beyond any screen would take too long to ride.
pub data Keepsake {
  key id: Text,
  strokes: List<List<Point>>,
  ground: Ground,
  repeat: Repeat,
  has_seam: Bool = false,
  // This is higher for a cloth that was drawn or worn later. A clock could be set back.
  last_used: Int = 0,
  // If there's one of these, the strokes are a motion.
  flower: Flower? = none,
  is_pinned: Bool = false,
} where strokes.all(stroke => stroke.all(place => is_within(place, 50_000.0)))

pub Keepsake is Json

pub fn Keepsake.cloth(self) -> Cloth? {
  ridden = try replay(@strokes, has_seam: @has_seam, flower: @flower)
  Cloth { motif: Motif(ridden.ride.course()), ground: @ground, repeat: @repeat }
}
