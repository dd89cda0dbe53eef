import ./flower { Times }
import ./helpers { flower_of }

// Cloths 0 to 11 are on the shelf to begin with, and 0 is marked.
type Number = Int where 0 <= it < 3
type Act = draw | wear(Number) | count(Number, Times) | dye(Number, Ground) | toggle(Number)
type Pins = Int where 0 <= it <= 9

fn cloth_named(id: Str) -> Keepsake {
  Keepsake { id, strokes: [], ground: :shea, repeat: :mirror, flower: flower_of(4) }
}

fn full_shelf(pins: Pins) -> List<Keepsake> {
  List.filled_by(12, i => Keepsake { ..cloth_named("{11 - i}"), is_pinned: i < pins })
}

fn tab_on(saved: List<Keepsake>) -> Backlog {
  var tab = Backlog()
  expect tab.move_onto(saved).is_empty()
  tab
}

fn act(edit tab: Backlog, what: Act, new_id: Str) {
  _ = tab.add(match what {
    :draw => :shelve(cloth_named(new_id))
    :wear(n) => :wear("{n}")
    :count(n, times) => :recount("{n}", flower_of(times))
    :dye(n, ground) => :redye("{n}", ground, :mirror)
    :toggle(n) if tab.shelf.any(kept => kept.id == "{n}" and kept.is_pinned) => :unpin("{n}")
    :toggle(n) => :pin("{n}", none)
  })
}

fn find(shelf: [Keepsake], id: Str) -> Keepsake? { shelf.first_where(kept => kept.id == id) }

test "work that didn't fit never undoes another tab's, and only goes if that's reported" (
  pins: Pins,
  my_acts: List<Act>,
  their_acts: List<Act>,
) {
  start = full_shelf(pins)
  var mine = tab_on(start), theirs = tab_on(start)
  for i, what in my_acts {
    act(edit mine, what, "mine {i}")
    mine.note_failure()
  }

  for i, what in their_acts { act(edit theirs, what, "theirs {i}") }
  shown = copy mine.shelf
  lost = mine.move_onto(theirs.shelf)
  if theirs.shelf == start { expect lost.is_empty() and mine.shelf == shown }
  expect mine.shelf.size == 12 and mine.shelf.count(kept => kept.is_pinned) <= 11

  for saved in theirs.shelf {
    if start.has(saved) { continue }
    kept = find(mine.shelf, saved.id) else panic("cloth {saved.id} was pushed out")
    was = find(start, saved.id) else continue
    if saved.ground != was.ground { expect kept.ground == saved.ground }
    if saved.flower != was.flower { expect kept.flower == saved.flower }
    if saved.is_pinned != was.is_pinned { expect kept.is_pinned == saved.is_pinned }
  }

  if not lost.is_empty() { return }
  if shown[0].id.starts_with("mine") { expect mine.shelf[0].id == shown[0].id }
  for kept in shown {
    if kept.is_pinned { expect find(mine.shelf, kept.id)?.is_pinned == true }
  }
}

test "a change that's made after another tab's may overrule it, though an earlier one may not" {
  var mine = tab_on(full_shelf(0)), theirs = tab_on(full_shelf(0))
  act(edit mine, :dye(1, :saffron), "")
  mine.note_failure()
  act(edit theirs, :dye(1, :midnight), "")
  act(edit mine, :dye(1, :lagoon), "")
  expect mine.move_onto(theirs.shelf) == [:redye("1", :saffron, :mirror)]
  expect find(mine.shelf, "1")?.ground == :lagoon
}

test "after the first failure, only a new cloth or a pin calls for another warning" {
  var tab = tab_on(full_shelf(0))
  acts: List<Act> = [:wear(1), :dye(1, :lagoon), :draw, :count(1, 5), :toggle(1)]
  var warnings = List<Bool>()
  for what in acts {
    act(edit tab, what, "new")
    tab.note_failure()
    warnings.push(tab.warning == :showing)
    tab.dismiss_warning()
  }

  expect warnings == [true, false, true, false, true]
}

test "a dismissed warning comes back for inherited changes, and goes when nothing is left to save" {
  var tab = tab_on(full_shelf(0)), closed = tab_on(full_shelf(0))
  act(edit closed, :wear(2), "")
  act(edit tab, :dye(1, :lagoon), "")
  tab.note_failure()
  tab.dismiss_warning()
  expect tab.move_onto(full_shelf(0)).is_empty()
  tab.note_failure()
  expect tab.warning == :dismissed

  expect tab.move_onto(full_shelf(0), inherited: closed.unsaved).is_empty()
  tab.note_failure()
  expect tab.warning == :showing
  expect tab.move_onto([]).size == 2
  expect tab.warning == :not_given
}

test "two tabs that inherit the same new cloth shelve it once, and each warns if it doesn't fit" {
  var closed = tab_on(full_shelf(0)), first = Backlog(), second = Backlog()
  act(edit closed, :draw, "new")
  closed.note_failure()
  expect first.move_onto(full_shelf(0), inherited: closed.unsaved).is_empty()
  expect second.move_onto(full_shelf(0), inherited: closed.unsaved).is_empty()
  first.note_failure()
  second.note_failure()
  expect first.warning == :showing and second.warning == :showing

  expect second.move_onto(first.shelf).is_empty()
  expect first.shelf == closed.shelf and second.shelf == closed.shelf
}

test "a cloth that didn't fit spares one that was pinned after it, if another tab moves the mark" {
  var mine = tab_on(full_shelf(0)), theirs = tab_on(full_shelf(0))
  for what in [Act.draw, :wear(1), :toggle(1)] {
    act(edit mine, what, "new")
    mine.note_failure()
  }

  act(edit theirs, :wear(0), "")
  expect mine.move_onto(theirs.shelf).is_empty()
  expect find(mine.shelf, "1")?.is_pinned == true and find(mine.shelf, "2") is none
}
