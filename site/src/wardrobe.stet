// The cloths that have been drawn in this browser, newest first.
import page
import widgets/toasts
import ./cloth { Ground, Repeat }
import ./keepsake { Keepsake }
import ./outing { Loop }
import ./printer
import ./saving
import ./shelving { most_pins, next_to_go }
import ./sketch { Sketch }

pub live keepsakes = saving.keepsakes

// The id of the one that the next new cloth will push out.
pub live marked = next_to_go(@keepsakes).map(at => copy @keepsakes[at].id)

// The id of the one that's on the ground.
pub var worn: Text? = none

pub live is_on_shelf = @keepsakes.any(kept => @worn == kept.id)
pub live is_pinned = @keepsakes.any(kept => @worn == kept.id and kept.is_pinned)

// The sketch that the cloth on the ground came from. That cloth may not be on the shelf, if another
// tab has pushed it out.
pub var sketch: Sketch? = none

pub fn print(finished: Loop) {
  @sketch = finished.sketch
  if finished.is_retry {
    keep_count(finished)
    printer.reprint(finished.track)
  } else {
    keep(finished)
    printer.print(finished.track, finished.wish)
  }
}

pub fn keep_count(finished: Loop) {
  (some(id), some(flower)) = (@worn, finished.sketch?.flower) else return
  _ = saving.make(:recount(id, flower))

  // What she rode is still printed, but it's no longer the cloth on the shelf.
  if @keepsakes.any(kept => kept.id == id and kept.is_pinned and kept.flower != flower) {
    @worn = none
    toasts.show("That flower was pinned in another tab, so this count isn't kept.")
  }
}

// A lesson's cloth isn't kept, so that it can't push out one of yours.
pub fn keep(finished: Loop) {
  @worn = none
  drawn = finished.sketch else return
  (ground, repeat) = (printer.ground_for(finished.wish), printer.repeat_for(finished.wish))
  newest = Keepsake(page.uuid(), drawn, ground, repeat)
  @worn = newest.id
  _ = saving.make(:shelve(newest))
}

pub fn wear(kept: Keepsake) {
  cloth = kept.cloth() else return
  @worn = kept.id
  @sketch = kept.sketch()
  _ = saving.make(:wear(kept.id))
  printer.lay(cloth)
}

pub fn toggle_pin() {
  id = @worn else return
  seen = @sketch?.flower
  if @is_pinned {
    _ = saving.make(:unpin(id))
  } else if not saving.make(:pin(id, seen)) {
    toasts.show("You can pin {most_pins}, which leaves room for your next cloth. Unpin one first.")
  }
}

pub fn restyle(ground: Ground, repeat: Repeat) {
  if @worn is some(id) { _ = saving.make(:redye(id, ground, repeat)) }
  printer.restyle(ground, repeat)
}
