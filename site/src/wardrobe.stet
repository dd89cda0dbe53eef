// Keeps the shelf and the cloth on the ground in step. Each change goes to the shelf first, then to
// the ground, and is painted last.
import page
import widgets/toasts
import ./cloth { Ground, Repeat, Wish }
import ./keepsake { Keepsake }
import ./laid
import ./loops { Loop }
import ./printer
import ./saving
import ./shelving { most_pins, next_to_go }
import ./sketch { Sketch }

// The cloths that have been drawn in this browser, newest first.
pub live keepsakes = saving.keepsakes

// The id of the one that the next new cloth will push out.
pub live marked = next_to_go(@keepsakes).map(at => copy @keepsakes[at].id)

// These are about the cloth on the ground.
pub live is_on_shelf = @keepsakes.any(kept => laid.id == kept.id)
pub live is_pinned = @keepsakes.any(kept => laid.id == kept.id and kept.is_pinned)

pub fn print(finished: Loop) {
  // Neither a count nor a lesson adds a cloth to the shelf, so neither pushes one out.
  claim before keep(_, _) { finished.source is :drawn(_, _) }

  kept_as: Text? = match finished.source {
    :drawn(sketch, wish) => keep(sketch, wish)
    :retried(sketch) => keep_count(sketch)
    :taught(_) => none
  }

  laid.print(finished, kept_as)
  printer.paint()
}

// Returns the new cloth's id.
pub fn keep(sketch: Sketch, wish: Wish) -> Text {
  id = page.uuid()
  _ = saving.make(:shelve(Keepsake(id, sketch, laid.ground_for(wish), laid.repeat_for(wish))))
  id
}

// Returns the id of the cloth on the ground, unless what she rode is no longer that cloth.
pub fn keep_count(sketch: Sketch) -> Text? {
  id = try laid.id
  flower = sketch.flower else panic("only a flower is retried")
  _ = saving.make(:recount(id, flower))
  if @keepsakes.any(kept => kept.id == id and kept.is_pinned and kept.flower != flower) {
    toasts.show("That flower was pinned in another tab, so this count isn't kept.")
    return none
  }

  id
}

pub fn wear(kept: Keepsake) {
  cloth = kept.cloth() else return
  _ = saving.make(:wear(kept.id))
  laid.lay(cloth, kept.sketch(), kept.id)
  printer.paint()
}

pub fn restyle(ground: Ground, repeat: Repeat) {
  if laid.current is none { return }
  if laid.id is some(id) { _ = saving.make(:redye(id, ground, repeat)) }
  laid.restyle(ground, repeat)
  printer.paint()
}

pub fn toggle_pin() {
  id = laid.id else return
  if @is_pinned {
    _ = saving.make(:unpin(id))
  } else if not saving.make(:pin(id, laid.current?.sketch?.flower)) {
    toasts.show("You can pin {most_pins}, which leaves room for your next cloth. Unpin one first.")
  }
}
