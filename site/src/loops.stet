// A loop that has been ridden to its end, and is ready to print.
import ./cloth { Wish }
import ./sketch { Sketch }
import ./track { Track }

pub type Source =
  // A new cloth, which goes on the shelf.
  | drawn(sketch: Sketch, wish: Wish)
  // The cloth on the ground at another count, which makes no new one.
  | retried(Sketch)
  // A lesson's cloth isn't kept, so that it can't push out one of yours.
  | taught(Wish)

pub data Loop { track: Track, source: Source }

pub fn Loop.sketch(self) -> Sketch? {
  match @source {
    :drawn(sketch, _) | :retried(sketch) => sketch
    :taught(_) => none
  }
}
