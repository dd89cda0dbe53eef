// This tab's changes to the shelf that aren't saved yet. They're kept as changes, and not as the
// shelf that they made, so that they can be made again on whatever another tab saves meanwhile.
import json { Json }
import ./change { Change }
import ./cloth { Ground, Repeat }
import ./flower { Flower }
import ./keepsake { Keepsake }
import ./shelving { next_to_go, note_wearing }

// All that can change about a cloth once it's on the shelf.
data Traits {
  id: Text,
  ground: Ground,
  repeat: Repeat,
  flower: Flower?,
  is_pinned: Bool,
  last_used: Int,
}

Traits is Json

fn traits_of(kept: Keepsake) -> Traits {
  Keepsake { id, ground, repeat, flower, is_pinned, last_used, .. } = kept
  Traits { id, ground, repeat, flower, is_pinned, last_used }
}

// `failed_on` is what was saved when it first didn't fit. Anything since is another tab's work.
// A closing tab leaves a list of these in storage.
pub type Unsaved { change: Change, failed_on: List<Traits>? = none }

pub Unsaved is Json

// Whether the shelf has all that has been done to a saved cloth since this change didn't fit.
fn Unsaved.keeps_others_work(self, saved: Keepsake, shelf: [Keepsake]) -> Bool {
  earlier = @failed_on else return true
  if earlier.has(traits_of(saved)) { return true }
  kept = shelf.first_where(it => it.id == saved.id) else return false
  was = earlier.first_where(it => it.id == saved.id) else return true
  (saved.ground == was.ground or saved.ground == kept.ground)
    and (saved.repeat == was.repeat or saved.repeat == kept.repeat)
    and (saved.flower == was.flower or saved.flower == kept.flower)
    and (saved.is_pinned == was.is_pinned or saved.is_pinned == kept.is_pinned)
}

pub type Backlog {
  saved: List<Keepsake> = [],
  pub readonly unsaved: List<Unsaved> = [],
  // Whether this page has warned about any of them. Those that it inherits may have failed before.
  has_warned: Bool = false,
  // What was last found saved, with each unsaved change made on it.
  pub readonly shelf: List<Keepsake> = [],
}
  // Only an unsaved change can make this tab's shelf differ from the saved one.
  claim not @unsaved.is_empty() or identical(@shelf, @saved)

pub fn Backlog.new() -> Backlog { Backlog {} }

pub fn Backlog.is_empty(self) -> Bool { @unsaved.is_empty() }

// Returns false, and changes nothing, if the shelf doesn't allow it.
pub fn Backlog.add(edit self, change: Change) -> Bool {
  claim if result { @unsaved.size == old @unsaved.size + 1 } else { identical(self, old self) }

  var trial = copy @shelf
  if not change.make(edit trial) { return false }
  @shelf = trial
  @unsaved.push(Unsaved { change })
  true
}

// Makes the changes again on what's saved now, and then any that a closed tab left. Gives up and
// returns those that the saved shelf prevents.
pub fn Backlog.move_onto(
  edit self,
  take saved: List<Keepsake>,
  inherited: [Unsaved] = [],
) -> List<Change> {
  claim identical(@saved, saved)
  claim @unsaved.size + result.size == old @unsaved.size + inherited.size

  var moved = Backlog { saved, shelf: saved }, lost = List<Change>()
  entries = @unsaved + inherited
  for i, entry in entries {
    var trial = copy moved.shelf
    if entry.change is :shelve(_) { move_mark_off_worn(edit trial, entries[i + 1..]) }
    if entry.change.make(edit trial) and moved.saved.all(it => entry.keeps_others_work(it, trial)) {
      moved.shelf = trial
      moved.unsaved.push(entry)
    } else {
      lost.push(entry.change)
    }
  }

  moved.has_warned = @has_warned and inherited.is_empty() and not moved.is_empty()
  self = moved
  lost
}

// Another tab may have moved the mark onto a cloth that a later change wears, and perhaps pins.
fn move_mark_off_worn(edit shelf: List<Keepsake>, later: [Unsaved]) {
  for _ in 0..shelf.size {
    marked = copy shelf[next_to_go(shelf) else return].id
    if not later.any(entry => entry.change == :wear(marked)) { return }
    note_wearing(edit shelf, marked)
  }
}

pub fn Backlog.note_saved(edit self) {
  @saved = copy @shelf
  @unsaved = []
  @has_warned = false
}

// Returns whether that calls for a warning, as the first failure does, and each new cloth or pin.
pub fn Backlog.note_failure(edit self) -> Bool {
  claim if any entry in old @unsaved {
    entry.failed_on is none and entry.change is :shelve(_) | :pin(_, _)
  } {
    result
  }

  must_warn = not @has_warned
    or @unsaved.any(entry => entry.failed_on is none and entry.change is :shelve(_) | :pin(_, _))
  for edit entry in @unsaved {
    if entry.failed_on is none { entry.failed_on = @saved.map(traits_of) }
  }

  @has_warned = true
  must_warn
}
