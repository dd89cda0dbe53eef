// This tab's changes to the shelf that aren't saved yet. They're kept as changes, and not as the
// shelf that they made, so that they can be made again on whatever another tab saves meanwhile.
import json { Json }
import ./change { Change }
import ./cloth { Ground, Repeat }
import ./flower { Flower }
import ./keepsake { Keepsake }
import ./shelving { next_to_go, note_wearing }

// All that can change about a cloth once it's on the shelf.
data Traits {
  id: Text,
  ground: Ground,
  repeat: Repeat,
  flower: Flower?,
  is_pinned: Bool,
  last_used: Int,
}

Traits is Json

fn traits_of(kept: Keepsake) -> Traits {
  Keepsake { id, ground, repeat, flower, is_pinned, last_used, .. } = kept
  Traits { id, ground, repeat, flower, is_pinned, last_used }
}

// `failed_on` is what was saved when it first didn't fit. Anything since is another tab's work.
// A closing tab leaves a list of these in storage.
pub type Unsaved { change: Change, failed_on: List<Traits>? = none }

pub Unsaved is Json

// Whether the shelf has all that has been done to a saved cloth since this change didn't fit.
fn Unsaved.keeps_others_work(self, saved: Keepsake, shelf: [Keepsake]) -> Bool {
  earlier = @failed_on else return true
  if earlier.has(traits_of(saved)) { return true }
  kept = shelf.first_where(it => it.id == saved.id) else return false
  was = earlier.first_where(it => it.id == saved.id) else return true
  (saved.ground == was.ground or saved.ground == kept.ground)
    and (saved.repeat == was.repeat or saved.repeat == kept.repeat)
    and (saved.flower == was.flower or saved.flower == kept.flower)
    and (saved.is_pinned == was.is_pinned or saved.is_pinned == kept.is_pinned)
}

// The warning that the unsaved changes didn't fit in storage.
pub type Warning = not_given | showing | dismissed

pub type Backlog {
  saved: List<Keepsake> = [],
  pub readonly unsaved: List<Unsaved> = [],
  pub readonly warning: Warning = :not_given,
  // What was last found saved, with each unsaved change made on it.
  pub readonly shelf: List<Keepsake> = [],
}
  // Only an unsaved change can make this tab's shelf differ from the saved one.
  claim not @unsaved.is_empty() or identical(@shelf, @saved)

pub fn Backlog.new() -> Backlog { Backlog {} }

pub fn Backlog.is_empty(self) -> Bool { @unsaved.is_empty() }

// Returns false, and changes nothing, if the shelf doesn't allow it.
pub fn Backlog.add(edit self, change: Change) -> Bool {
  claim if result { @unsaved.size == old @unsaved.size + 1 } else { identical(self, old self) }

  var trial = copy @shelf
  if not change.make(edit trial) { return false }
  @shelf = trial
  @unsaved.push(Unsaved { change })
  true
}

// Makes the changes again on what's saved now, and then any that a closed tab left. Gives up and
// returns those that the saved shelf prevents.
pub fn Backlog.move_onto(
  edit self,
  take saved: List<Keepsake>,
  inherited: [Unsaved] = [],
) -> List<Change> {
  claim identical(@saved, saved)
  claim @unsaved.size + result.size == old @unsaved.size + inherited.size

  var moved = Backlog { saved, shelf: saved }, lost = List<Change>()
  entries = @unsaved + inherited
  for i, entry in entries {
    var trial = copy moved.shelf
    if entry.change is :shelve(_) { move_mark_off_worn(edit trial, entries[i + 1..]) }
    if entry.change.make(edit trial) and moved.saved.all(it => entry.keeps_others_work(it, trial)) {
      moved.shelf = trial
      moved.unsaved.push(entry)
    } else {
      lost.push(entry.change)
    }
  }

  // Nobody has dismissed a warning about inherited changes, even if they failed in the other tab.
  if not moved.is_empty() and (@warning == :showing or inherited.is_empty()) {
    moved.warning = @warning
  }

  self = moved
  lost
}

// Another tab may have moved the mark onto a cloth that a later change wears, and perhaps pins.
fn move_mark_off_worn(edit shelf: List<Keepsake>, later: [Unsaved]) {
  for _ in 0..shelf.size {
    marked = copy shelf[next_to_go(shelf) else return].id
    if not later.any(entry => entry.change == :wear(marked)) { return }
    note_wearing(edit shelf, marked)
  }
}

pub fn Backlog.note_saved(edit self) {
  @saved = copy @shelf
  @unsaved = []
  @warning = :not_given
}

// The first failure shows the warning, and so does that of each new cloth or pin.
pub fn Backlog.note_failure(edit self) {
  claim if any entry in old @unsaved {
    entry.failed_on is none and entry.change is :shelve(_) | :pin(_, _)
  } {
    @warning == :showing
  }

  has_new_work =
    @unsaved.any(entry => entry.failed_on is none and entry.change is :shelve(_) | :pin(_, _))
  if @warning == :not_given or has_new_work { @warning = :showing }
  for edit entry in @unsaved {
    if entry.failed_on is none { entry.failed_on = @saved.map(traits_of) }
  }
}

pub fn Backlog.dismiss_warning(edit self) {
  if @warning == :showing { @warning = :dismissed }
}

// The changes have been left for another tab. They still aren't saved, so a warning goes on
// showing.
pub fn Backlog.note_left(edit self) {
  self = Backlog { warning: if @warning == :showing { :showing } else { :not_given } }
}
