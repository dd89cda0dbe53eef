// A cloth as it's saved. Only the pointer's strokes are kept, so even a saved cloth has to be
// ridden.
import json { Json }
import ./cloth { Cloth, Ground, Repeat }
import ./drawing { replay }
import ./flower { Flower }
import ./motif { Motif }
import ./plane { Point, is_within }
import ./sketch { Sketch }

// This is the form that browsers hold, in which a sketch's fields stand among the others.
// Saved text can be edited, and a stroke that's far beyond any screen would take too long to ride.
pub data Keepsake {
  key id: Text,
  strokes: List<List<Point>>,
  ground: Ground,
  repeat: Repeat,
  has_seam: Bool = false,
  // This is higher for a cloth that was drawn or worn later. A clock could be set back.
  last_used: Int = 0,
  flower: Flower? = none,
  is_pinned: Bool = false,
} where strokes.all(stroke => stroke.all(place => is_within(place, 50_000.0)))

pub Keepsake is Json

pub fn Keepsake.new(id: Text, sketch: Sketch, ground: Ground, repeat: Repeat) -> Keepsake {
  // Nothing of the sketch is left out.
  claim identical(result.sketch(), sketch)

  Sketch { strokes, has_seam, flower } = sketch
  Keepsake { id, strokes, ground, repeat, has_seam, flower }
}

pub fn Keepsake.sketch(self) -> Sketch {
  Sketch { strokes: @strokes, has_seam: @has_seam, flower: @flower }
}

pub fn Keepsake.cloth(self) -> Cloth? {
  ridden = try replay(@sketch())
  Cloth { motif: Motif(ridden.ride.course()), ground: @ground, repeat: @repeat }
}
