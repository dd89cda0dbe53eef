// This tab's changes to the shelf that aren't saved yet. They're kept as changes, and not as the
// shelf that they made, so that they can be made again on whatever another tab saves meanwhile.
import json { Json }
import ./cloth { Ground, Repeat }
import ./flower { Flower }
import ./keepsake { Keepsake }
import ./shelving { next_to_go, note_wearing, pin, recount, redye, shelve, unpin }

pub type Change =
  | shelve(Keepsake)
  | wear(id: Text)
  | recount(id: Text, flower: Flower)
  | redye(id: Text, ground: Ground, repeat: Repeat)
  | pin(id: Text, seen: Flower?)
  | unpin(id: Text)

pub Change is Json

// The id of the cloth that it's about.
fn Change.id(self) -> Str {
  match self {
    :shelve(newest) => newest.id
    :wear(id) | :recount(id, _) | :redye(id, _, _) | :pin(id, _) | :unpin(id) => id
  }
}

// Returns false if the shelf doesn't allow it.
fn Change.make(self, edit shelf: List<Keepsake>) -> Bool {
  // A change to one cloth leaves every other as it was, but a new one pushes out the marked one.
  spec was = old shelf
  claim every i in 0..was.size {
    was[i].id == @id()
      or (self is :shelve(_) and next_to_go(was) == i)
      or any kept in shelf { identical(kept, was[i]) }
  }

  // A new cloth is never refused, and neither it nor a pin is said to be there unless it is.
  claim if self is :shelve(newest) {
    result and any kept in shelf { kept.id == newest.id }
  }

  claim if self is :pin(id, _) and result {
    any kept in shelf { kept.id == id and kept.is_pinned }
  }

  match self {
    // Two tabs may both inherit it from one that closed.
    :shelve(newest) => if not shelf.any(kept => kept.id == newest.id) { shelve(edit shelf, newest) }
    :wear(id) => note_wearing(edit shelf, id)
    :recount(id, flower) => recount(edit shelf, id, flower)
    :redye(id, ground, repeat) => redye(edit shelf, id, ground, repeat)
    :pin(id, seen) => if not pin(edit shelf, id, seen: seen) { return false }
    :unpin(id) => unpin(edit shelf, id)
  }

  shelf.any(kept => {
    kept.id == @id() and if self is :recount(_, flower) { kept.flower == flower } else { true }
  })
}

// All that can change about a cloth once it's on the shelf.
data Traits {
  id: Text,
  ground: Ground,
  repeat: Repeat,
  flower: Flower?,
  is_pinned: Bool,
  last_used: Int,
}

Traits is Json

fn traits_of(kept: Keepsake) -> Traits {
  Keepsake { id, ground, repeat, flower, is_pinned, last_used, .. } = kept
  Traits { id, ground, repeat, flower, is_pinned, last_used }
}

// `failed_on` is what was saved when it first didn't fit. Anything since is another tab's work.
pub type Step { change: Change, failed_on: List<Traits>? = none }

pub Step is Json

// Whether the shelf has all that has been done to a saved cloth since the step failed.
fn Step.spares(self, saved: Keepsake, shelf: [Keepsake]) -> Bool {
  earlier = @failed_on else return true
  if earlier.has(traits_of(saved)) { return true }
  kept = shelf.first_where(it => it.id == saved.id) else return false
  was = earlier.first_where(it => it.id == saved.id) else return true
  (saved.ground == was.ground or saved.ground == kept.ground)
    and (saved.repeat == was.repeat or saved.repeat == kept.repeat)
    and (saved.flower == was.flower or saved.flower == kept.flower)
    and (saved.is_pinned == was.is_pinned or saved.is_pinned == kept.is_pinned)
}

pub type Backlog {
  saved: List<Keepsake> = [],
  pub readonly steps: List<Step> = [],
  // Whether this page has warned about any of them. Those that it inherits may have failed before.
  has_warned: Bool = false,
  // What was last found saved, with each step made on it.
  pub readonly shelf: List<Keepsake> = [],
}
  // Only a step can make this tab's shelf differ from the saved one.
  claim not @steps.is_empty() or identical(@shelf, @saved)

pub fn Backlog.new() -> Backlog { Backlog {} }

pub fn Backlog.is_empty(self) -> Bool { @steps.is_empty() }

// Returns false, and changes nothing, if the shelf doesn't allow it.
pub fn Backlog.add(edit self, change: Change) -> Bool {
  claim if result { @steps.size == old @steps.size + 1 } else { identical(self, old self) }

  var trial = copy @shelf
  if not change.make(edit trial) { return false }
  @shelf = trial
  @steps.push(Step { change })
  true
}

// Makes the changes again on what's saved now, and then any that a closed tab left. Gives up and
// returns those that the saved shelf prevents.
pub fn Backlog.move_onto(
  edit self,
  take saved: List<Keepsake>,
  inherited: [Step] = [],
) -> List<Change> {
  claim identical(@saved, saved)
  claim @steps.size + result.size == old @steps.size + inherited.size

  var moved = Backlog { saved, shelf: saved }, lost = List<Change>()
  steps = @steps + inherited
  for i, step in steps {
    var trial = copy moved.shelf
    if step.change is :shelve(_) { spare_worn(edit trial, steps[i + 1..]) }
    if step.change.make(edit trial) and moved.saved.all(it => step.spares(it, trial)) {
      moved.shelf = trial
      moved.steps.push(step)
    } else {
      lost.push(step.change)
    }
  }

  moved.has_warned = @has_warned and inherited.is_empty() and not moved.is_empty()
  self = moved
  lost
}

// Another tab may have moved the mark onto a cloth that a later step wears, and perhaps pins.
fn spare_worn(edit shelf: List<Keepsake>, later: [Step]) {
  for _ in 0..shelf.size {
    marked = copy shelf[next_to_go(shelf) else return].id
    if not later.any(step => step.change == :wear(marked)) { return }
    note_wearing(edit shelf, marked)
  }
}

pub fn Backlog.note_saved(edit self) {
  @saved = copy @shelf
  @steps = []
  @has_warned = false
}

// Returns whether that calls for a warning, as the first failure does, and each new cloth or pin.
pub fn Backlog.note_failure(edit self) -> Bool {
  claim if any step in old @steps {
    step.failed_on is none and step.change is :shelve(_) | :pin(_, _)
  } {
    result
  }

  must_warn = not @has_warned
    or @steps.any(step => step.failed_on is none and step.change is :shelve(_) | :pin(_, _))
  for edit step in @steps {
    if step.failed_on is none { step.failed_on = @saved.map(traits_of) }
  }

  @has_warned = true
  must_warn
}
