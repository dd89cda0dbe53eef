// The cloth that's on the ground.
import ./cloth { Cloth, Ground, Repeat, Wish }
import ./loops { Loop }
import ./motif { Motif }
import ./sketch { Sketch }

pub data Laid {
  cloth: Cloth,
  // What it was ridden from, unless it's a lesson's.
  sketch: Sketch?,
  // Its id on the shelf, if it was kept. Another tab may since have pushed it out.
  id: Text?,
  // This goes up whenever a cloth is laid or restyled, which tells one picture from the next.
  number: Int,
}

pub var current: Laid? = none

pub live id = @current?.id
pub live ground = @current?.cloth.ground else Ground.lagoon
pub live repeat = @current?.cloth.repeat else Repeat.half_drop

// Unless another is chosen, each new cloth is dyed on the next ground.
live next_ground = if @current is none { @ground } else { @ground.next() }

pub fn ground_for(wish: Wish) -> Ground { wish.ground else @next_ground }
pub fn repeat_for(wish: Wish) -> Repeat { wish.repeat else @repeat }

pub fn print(finished: Loop, kept_as: Text?) {
  (new_ground, new_repeat) = match finished.source {
    :drawn(_, wish) | :taught(wish) => (ground_for(wish), repeat_for(wish))
    :retried(_) => (@ground, @repeat)
  }

  cloth = Cloth { motif: Motif(finished.track), ground: new_ground, repeat: new_repeat }
  lay(cloth, finished.sketch(), kept_as)
}

pub fn lay(take cloth: Cloth, take sketch: Sketch?, kept_as: Text?) {
  @current = Laid { cloth, sketch, id: kept_as, number: (@current?.number else 0) + 1 }
}

pub fn restyle(new_ground: Ground, new_repeat: Repeat) {
  if edit @current is some(it) {
    it.cloth.ground = new_ground
    it.cloth.repeat = new_repeat
    it.number += 1
  }
}
