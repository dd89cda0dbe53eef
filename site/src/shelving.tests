import ./flower { Times }
import ./helpers { flower_of }

fn draw(edit shelf: List<Keepsake>, id: Str) {
  shelve(edit shelf, Keepsake {
    id,
    strokes: [],
    ground: :shea,
    repeat: :mirror,
    flower: flower_of(4),
  })
}

// Draws a cloth for each letter.
fn draw_all(edit shelf: List<Keepsake>, letters: Str) {
  for letter in letters.chars { draw(edit shelf, "{letter}") }
}

fn order(shelf: [Keepsake]) -> Text { shelf.map(kept => copy kept.id).join("") }

fn marked(shelf: [Keepsake]) -> Text? { next_to_go(shelf).map(at => copy shelf[at].id) }

test "the mark passes over a pinned cloth, which takes its turn again once it's unpinned" {
  var shelf = List<Keepsake>()
  draw_all(edit shelf, "A")
  expect pin(edit shelf, "A")
  draw_all(edit shelf, "BCDEFGHIJKL")
  expect order(shelf) == "LKJIHGFEDCBA" and marked(shelf) == "B"
  draw_all(edit shelf, "M")
  expect order(shelf) == "MLKJIHGFEDCA" and marked(shelf) == "C"

  note_wearing(edit shelf, "A")
  unpin(edit shelf, "A")
  for letter in "CDEFGHIJKLM".chars {
    expect marked(shelf) == "{letter}"
    draw(edit shelf, "{letter}".lower_ascii())
  }

  expect order(shelf) == "mlkjihgfedcA" and marked(shelf) == "A"
}

test "pinning doesn't count as wearing" {
  var shelf = List<Keepsake>()
  draw_all(edit shelf, "ABCDEFGHIJKL")
  expect pin(edit shelf, "A") and marked(shelf) == "B"
  unpin(edit shelf, "A")
  expect marked(shelf) == "A"
}

test "a twelfth pin is refused, so a new cloth still has a place" {
  var shelf = List<Keepsake>()
  draw_all(edit shelf, "ABCDEFGHIJKL")
  for letter in "ABCDEGHIJKL".chars { expect pin(edit shelf, "{letter}") }
  expect not pin(edit shelf, "F") and pin(edit shelf, "A")
  draw_all(edit shelf, "MN")
  expect order(shelf) == "NLKJIHGEDCBA" and marked(shelf) == "N"
}

test "twelve pins that were saved by hand cost neither one of them nor the new cloth" {
  var shelf = List<Keepsake>()
  draw_all(edit shelf, "ABCDEFGHIJKL")
  for edit kept in shelf { kept.is_pinned = true }
  expect marked(shelf) is none
  draw_all(edit shelf, "MN")
  expect order(shelf) == "NLKJIHGFEDCBA"
}

type Place = Int where 0 <= it < 12
type Change = draw | wear(Place) | toggle(Place) | recount(Place, Times)
type Pins = Int where 0 <= it <= 11

test "the shelf matches a slow model, which queues the cloths by use" (
  pins: Pins,
  changes: List<Change>,
) {
  var shelf = List<Keepsake>()
  for i in 0..12 { draw(edit shelf, "{i}") }
  for i in 0..pins { expect pin(edit shelf, "{i}") }

  var queue = List.filled_by(12, i => "{i}")
  var shown = queue.reversed()
  var pinned = Set.of(queue[..pins])
  var counts = Map<Text, Int>()
  for step, change in changes {
    match change {
      :draw => {
        gone = queue.filter(id => not pinned.has(id))[0]
        id = "new {step}"
        queue = queue.filter(it => it != gone) + [id]
        shown = [id] + shown.filter(it => it != gone)
        draw(edit shelf, id)
      }
      :wear(at) => {
        queue = queue.filter(it => it != shown[at]) + [shown[at]]
        note_wearing(edit shelf, shown[at])
      }
      :toggle(at) if pinned.has(shown[at]) => {
        _ = pinned.swap_remove(shown[at])
        unpin(edit shelf, shown[at])
      }
      :toggle(at) => {
        expect pin(edit shelf, shown[at]) == (pinned.size < 11)
        if pinned.size < 11 { _ = pinned.add(shown[at]) }
      }
      :recount(at, times) => {
        if not pinned.has(shown[at]) { counts[shown[at]] = times }
        recount(edit shelf, shown[at], flower_of(times))
      }
    }

    expect shelf.map(kept => copy kept.id) == shown
    expect marked(shelf) == queue.filter(id => not pinned.has(id))[0]
    for kept in shelf {
      expect kept.is_pinned == pinned.has(kept.id)
      expect kept.flower?.times == (counts.get(kept.id) else 4)
    }
  }
}
