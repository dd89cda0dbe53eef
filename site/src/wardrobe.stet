// The cloths that have been drawn in this browser, newest first.
import page
import widgets/toasts
import ./cloth { Ground, Repeat, Wish }
import ./keepsake { Keepsake }
import ./loops { Loop }
import ./printer
import ./saving
import ./shelving { most_pins, next_to_go }
import ./sketch { Sketch }

pub live keepsakes = saving.keepsakes

// The id of the one that the next new cloth will push out.
pub live marked = next_to_go(@keepsakes).map(at => copy @keepsakes[at].id)

// The id of the one that's on the ground.
pub var worn: Text? = none

pub live is_on_shelf = @keepsakes.any(kept => @worn == kept.id)
pub live is_pinned = @keepsakes.any(kept => @worn == kept.id and kept.is_pinned)

// The sketch that the cloth on the ground came from. That cloth may not be on the shelf, if another
// tab has pushed it out.
pub var sketch: Sketch? = none

pub fn print(finished: Loop) {
  // A new cloth goes to the shelf before it's printed, and nothing else adds one.
  claim before printer.print(_, _) { finished.source is :taught(_) or keep(_, _) returned _ }
  claim before keep(_, _) { finished.source is :drawn(_, _) }

  @sketch = finished.sketch()
  match finished.source {
    :drawn(drawn, wish) => {
      keep(drawn, wish)
      printer.print(finished.track, wish)
    }
    :retried(retried) => {
      keep_count(retried)
      printer.reprint(finished.track)
    }
    :taught(wish) => {
      @worn = none
      printer.print(finished.track, wish)
    }
  }
}

pub fn keep_count(retried: Sketch) {
  (some(id), some(flower)) = (@worn, retried.flower) else return
  _ = saving.make(:recount(id, flower))

  // What she rode is still printed, but it's no longer the cloth on the shelf.
  if @keepsakes.any(kept => kept.id == id and kept.is_pinned and kept.flower != flower) {
    @worn = none
    toasts.show("That flower was pinned in another tab, so this count isn't kept.")
  }
}

pub fn keep(drawn: Sketch, wish: Wish) {
  newest = Keepsake(page.uuid(), drawn, printer.ground_for(wish), printer.repeat_for(wish))
  @worn = newest.id
  _ = saving.make(:shelve(newest))
}

pub fn wear(kept: Keepsake) {
  cloth = kept.cloth() else return
  @worn = kept.id
  @sketch = kept.sketch()
  _ = saving.make(:wear(kept.id))
  printer.lay(cloth)
}

pub fn toggle_pin() {
  id = @worn else return
  seen = @sketch?.flower
  if @is_pinned {
    _ = saving.make(:unpin(id))
  } else if not saving.make(:pin(id, seen)) {
    toasts.show("You can pin {most_pins}, which leaves room for your next cloth. Unpin one first.")
  }
}

pub fn restyle(ground: Ground, repeat: Repeat) {
  if @worn is some(id) { _ = saving.make(:redye(id, ground, repeat)) }
  printer.restyle(ground, repeat)
}
