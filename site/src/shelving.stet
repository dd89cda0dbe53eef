// Which cloths the shelf keeps. They stand in the order of drawing, newest first.
import ./keepsake { Keepsake }

pub const capacity = 12

// The place of the cloth that has gone longest without being drawn or worn, if the shelf is full.
pub fn next_to_go(shelf: [Keepsake]) -> Int? {
  claim (result is none) == (shelf.size < 12)
  claim if result is some(at) {
    0 <= at < shelf.size
      and (every kept in shelf { shelf[at].last_used <= kept.last_used })
      and every older in at + 1..shelf.size { shelf[at].last_used < shelf[older].last_used }
  }

  if shelf.size < capacity { return none }
  shelf.find_last_where(kept => shelf.all(other => kept.last_used <= other.last_used))
}

pub fn shelve(edit shelf: List<Keepsake>, newest: Keepsake) {
  // The only cloth that leaves is the one that was next to go, and the rest keep their order.
  spec was = old shelf
  claim if next_to_go(was) is some(at) {
    identical(shelf[1..], was[..at] + was[at + 1..])
  } else {
    identical(shelf[1..], was[..])
  }

  claim identical(shelf[0], Keepsake { ..newest, last_used: shelf[0].last_used })
  claim every kept in shelf[1..] { kept.last_used < shelf[0].last_used }

  shelf.insert(0, newest)
  shelf.truncate(capacity)
}
