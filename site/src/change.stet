// One change to the shelf, as a value that can be kept and made again.
import json { Json }
import ./cloth { Ground, Repeat }
import ./flower { Flower }
import ./keepsake { Keepsake }
import ./shelving { next_to_go, note_wearing, pin, recount, redye, shelve, unpin }

pub type Change =
  | shelve(Keepsake)
  | wear(id: Text)
  | recount(id: Text, flower: Flower)
  | redye(id: Text, ground: Ground, repeat: Repeat)
  | pin(id: Text, seen: Flower?)
  | unpin(id: Text)

pub Change is Json

// The id of the cloth that it's about.
fn Change.id(self) -> Str {
  match self {
    :shelve(newest) => newest.id
    :wear(id) | :recount(id, _) | :redye(id, _, _) | :pin(id, _) | :unpin(id) => id
  }
}

// Returns false if the shelf doesn't allow it.
pub fn Change.make(self, edit shelf: List<Keepsake>) -> Bool {
  // A change to one cloth leaves every other as it was, but a new one pushes out the marked one.
  spec was = old shelf
  claim every i in 0..was.size {
    was[i].id == @id()
      or (self is :shelve(_) and next_to_go(was) == i)
      or any kept in shelf { identical(kept, was[i]) }
  }

  // A new cloth is never refused, and neither it nor a pin is said to be there unless it is.
  claim if self is :shelve(newest) {
    result and any kept in shelf { kept.id == newest.id }
  }

  claim if self is :pin(id, _) and result {
    any kept in shelf { kept.id == id and kept.is_pinned }
  }

  match self {
    // Two tabs may both inherit it from one that closed.
    :shelve(newest) => if not shelf.any(kept => kept.id == newest.id) { shelve(edit shelf, newest) }
    :wear(id) => note_wearing(edit shelf, id)
    :recount(id, flower) => recount(edit shelf, id, flower)
    :redye(id, ground, repeat) => redye(edit shelf, id, ground, repeat)
    :pin(id, seen) => if not pin(edit shelf, id, seen: seen) { return false }
    :unpin(id) => unpin(edit shelf, id)
  }

  shelf.any(kept => {
    kept.id == @id() and if self is :recount(_, flower) { kept.flower == flower } else { true }
  })
}
