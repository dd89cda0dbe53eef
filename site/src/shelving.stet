// Which cloths the shelf keeps. They stand in the order of drawing, newest first.
import ./cloth { Ground, Repeat }
import ./flower { Flower }
import ./keepsake { Keepsake }

pub const capacity = 12

// One place is always left for the next cloth that's drawn.
pub const most_pins = capacity - 1

// The place of the unpinned cloth that has gone longest without being drawn or worn, if the shelf
// is full.
pub fn next_to_go(shelf: [Keepsake]) -> Int? {
  claim (result is none) == (shelf.size < 12 or every kept in shelf { kept.is_pinned })
  claim if result is some(at) {
    0 <= at < shelf.size
      and not shelf[at].is_pinned
      and (every kept in shelf { kept.is_pinned or shelf[at].last_used <= kept.last_used })
      and every older in at + 1..shelf.size {
        shelf[older].is_pinned or shelf[at].last_used < shelf[older].last_used
      }
  }

  if shelf.size < capacity { return none }
  stalest = try shelf.filter(kept => not kept.is_pinned).map(kept => kept.last_used).min()
  shelf.find_last_where(kept => not kept.is_pinned and kept.last_used == stalest)
}

// It's there and pinned, with all that its tracks are ridden from.
spec fn is_held(pinned: Keepsake, shelf: [Keepsake]) -> Bool {
  any kept in shelf {
    kept.id == pinned.id
      and kept.is_pinned
      and identical(kept.strokes, pinned.strokes)
      and kept.has_seam == pinned.has_seam
      and identical(kept.flower, pinned.flower)
  }
}

spec fn keeps_pinned(was: [Keepsake], now: [Keepsake]) -> Bool {
  every kept in was { not kept.is_pinned or is_held(kept, now) }
}

pub fn shelve(edit shelf: List<Keepsake>, newest: Keepsake) {
  // The only cloth that leaves is the one that was next to go, and the rest keep their order.
  spec was = old shelf
  claim if next_to_go(was) is some(at) {
    identical(shelf[1..], was[..at] + was[at + 1..])
  } else {
    identical(shelf[1..], was[..])
  }

  claim identical(shelf[0], Keepsake { ..newest, last_used: shelf[0].last_used })
  claim every kept in shelf[1..] { kept.last_used < shelf[0].last_used }

  // A new cloth costs no pinned one, and pins don't make the shelf overflow.
  claim keeps_pinned(was, shelf)
  claim if was.size <= 12 and pin_count(was) <= 11 { shelf.size <= 12 }

  if next_to_go(shelf) is some(at) { _ = shelf.remove(at) }
  shelf.insert(0, Keepsake { ..newest, last_used: next_use(shelf) })
}

pub fn note_wearing(edit shelf: List<Keepsake>, id: Str) {
  // That cloth becomes the latest to be used, and nothing else moves or changes.
  spec was = old shelf
  claim shelf.size == was.size
  claim every i in 0..was.size {
    if was[i].id == id {
      identical(shelf[i], Keepsake { ..was[i], last_used: shelf[i].last_used })
        and every other in was { other.last_used < shelf[i].last_used }
    } else {
      identical(shelf[i], was[i])
    }
  }

  claim keeps_pinned(was, shelf)

  now = next_use(shelf)
  for edit kept in shelf {
    if kept.id == id { kept.last_used = now }
  }
}

pub fn recount(edit shelf: List<Keepsake>, id: Str, flower: Flower) {
  // No cloth comes, goes or moves. Only that one's count changes, and only if it isn't pinned.
  spec was = old shelf
  claim shelf.size == was.size
  claim every i in 0..was.size {
    if was[i].id == id and not was[i].is_pinned {
      identical(shelf[i], Keepsake { ..was[i], flower })
    } else {
      identical(shelf[i], was[i])
    }
  }

  claim keeps_pinned(was, shelf)

  for edit kept in shelf {
    if kept.id == id and not kept.is_pinned { kept.flower = flower }
  }
}

pub fn redye(edit shelf: List<Keepsake>, id: Str, ground: Ground, repeat: Repeat) {
  // That cloth takes the new style, pinned or not, and nothing else changes.
  spec was = old shelf
  claim shelf.size == was.size
  claim every i in 0..was.size {
    identical(
      shelf[i],
      if was[i].id == id { Keepsake { ..was[i], ground, repeat } } else { was[i] },
    )
  }

  claim keeps_pinned(was, shelf)

  for edit kept in shelf {
    if kept.id == id { kept = Keepsake { ..kept, ground, repeat } }
  }
}

// `seen` is the flower as it lies on the ground, which another tab may since have recounted.
// Returns false if the pin would leave no place for a new cloth.
pub fn pin(edit shelf: List<Keepsake>, id: Str, seen: Flower? = none) -> Bool {
  // No cloth comes, goes or moves, and only that one's pin and count can change.
  spec was = old shelf
  claim shelf.size == was.size
  claim every i in 0..was.size {
    identical(shelf[i], was[i])
      or (was[i].id == id and identical(shelf[i], Keepsake {
        ..was[i],
        is_pinned: true,
        flower: if seen is none { was[i].flower } else { seen },
      }))
  }

  // Only a twelfth pin is refused, and it always is.
  claim result or (pin_count(was) >= 11 and identical(shelf, was))
  claim if result and (any kept in was { kept.id == id }) {
    any kept in shelf { kept.id == id and kept.is_pinned }
  }

  claim if pin_count(was) <= 11 { pin_count(shelf) <= 11 }
  claim keeps_pinned(was, shelf)

  at = shelf.find_where(kept => kept.id == id and not kept.is_pinned) else return true
  if pin_count(shelf) >= most_pins { return false }
  if seen is not none { shelf[at].flower = seen }
  shelf[at].is_pinned = true
  true
}

pub fn unpin(edit shelf: List<Keepsake>, id: Str) {
  // That cloth loses its pin, and nothing else changes.
  spec was = old shelf
  claim shelf.size == was.size
  claim every i in 0..was.size {
    identical(
      shelf[i],
      if was[i].id == id { Keepsake { ..was[i], is_pinned: false } } else { was[i] },
    )
  }

  for edit kept in shelf {
    if kept.id == id { kept.is_pinned = false }
  }
}

pub fn pin_count(shelf: [Keepsake]) -> Int { shelf.count(kept => kept.is_pinned) }

fn next_use(shelf: [Keepsake]) -> Int { (shelf.map(kept => kept.last_used).max() else 0) + 1 }
