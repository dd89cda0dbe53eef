// What reaches the browser's storage: when it's full, when other tabs are saving too, when a page
// closes, and when what's there can't be read.
import json
import test_tabs { BrowserTab, css, wait }
import ./helpers {
  choose, cloth_sample, drag_through, draw_dash, draw_square, open_page, page_with_flower,
  page_with_loops, print_flower, saved_cloths, saved_shelf, saved_triangles,
}
import ./keepsake { Keepsake }
import ./plane { point }

with test_tabs

fn is_warning(tab: BrowserTab) -> Bool { tab.has_text(css("body"), "couldn't be saved") }

fn dismiss_warning(tab: BrowserTab) {
  expect is_warning(tab)
  tab.click("Dismiss")
  wait(500ms)
  expect not is_warning(tab)
}

fn swatch_labels(tab: BrowserTab) -> List<Text> {
  List.filled_by(tab.count(css(".shelf button")), i => {
    tab.name_of(css(".shelf button:nth-child({i + 1})"))
  })
}

test "two tabs share one shelf, and neither loses the other's cloth" {
  set_time_limit(2m)
  (first, second) = (open_page(), open_page())
  draw_square(first)
  draw_square(second)
  wait(1s)
  first.click("Shea")
  expect first.count(css(".shelf button")) == 2 and second.count(css(".shelf button")) == 2
  expect first.attribute("Wear cloth 2", "aria-pressed") == "true"
  expect second.attribute("Wear cloth 1", "aria-pressed") == "true"
}

test "a cloth is printed even if it can't be saved" {
  tab = open_page()
  tab.set_storage_full(true)
  draw_square(tab)
  wait(4s)
  expect not cloth_sample(tab).has("clear")
}

test "if a pin can't be saved the page says so, and it's saved with the next change" {
  set_time_limit(2m)
  tab = page_with_loops(12)
  tab.click("Wear cloth 1")
  tab.set_storage_full(true)
  tab.click("Pin")
  expect is_warning(tab) and not saved_cloths(tab)[0].is_pinned
  tab.set_storage_full(false)
  tab.click("Midnight")
  expect saved_cloths(tab)[0].is_pinned
}

test "after a save has failed and another tab has saved, this tab still saves" {
  set_time_limit(3m)
  first = open_page()
  print_flower(first)
  second = open_page()
  second.click("Wear cloth 1")
  first.set_storage_full(true)
  print_flower(first, length: 150)
  dismiss_warning(first)

  first.set_storage_full(false)
  second.click("Pin")
  print_flower(first, length: 60)
  first.click("Pin")
  labels: List<Text> = ["Wear cloth 1, pinned", "Wear cloth 2", "Wear cloth 3, pinned"]
  expect swatch_labels(first) == labels and swatch_labels(second) == labels

  first.reload()
  expect swatch_labels(first) == labels
  expect saved_cloths(first).map(kept => kept.flower?.let_go_at.x else 0.0) == [60.0, 150.0, 100.0]
}

test "each cloth or pin that doesn't fit brings the warning back, and all are saved later" {
  set_time_limit(3m)
  tab = open_page()
  tab.set_storage_full(true)
  print_flower(tab)
  dismiss_warning(tab)
  print_flower(tab)
  dismiss_warning(tab)
  tab.click("Pin")
  expect is_warning(tab)

  tab.set_storage_full(false)
  print_flower(tab)
  wait(500ms)
  expect not is_warning(tab)
  tab.reload()
  expect swatch_labels(tab) == ["Wear cloth 1", "Wear cloth 2, pinned", "Wear cloth 3"]
}

test "Try again warns again while storage is full, and saves once there's room" {
  set_time_limit(2m)
  tab = page_with_loops(0)
  tab.set_storage_full(true)
  print_flower(tab)
  tab.click("Try again")
  wait(1s)
  expect is_warning(tab) and tab.stored_keys(:local).is_empty()

  tab.set_storage_full(false)
  tab.click("Try again")
  wait(500ms)
  expect not is_warning(tab) and saved_shelf(tab) == ["4 on Lagoon in Half-drop"]
}

// These are done to a full shelf, whose first cloth this tab is wearing and whose last is marked.
type Mine = draw | pin | dye
type Theirs = pin_marked | pin_the_rest | pin_the_rest_and_draw | dye

table is_prevented(mine: Mine, theirs: Theirs) -> Bool {
  :draw | :pin_the_rest_and_draw => true
  :pin  | :pin_the_rest          => true
  :dye  | :dye                   => true
  _     | _                      => false
}

// Returns the cloths that the other tab changed or drew.
fn save_in_another_tab(tab: BrowserTab, theirs: Theirs) -> List<Keepsake> {
  before = saved_cloths(tab)
  pinned = before.map(kept => Keepsake { ..kept, is_pinned: true })
  shelf = match theirs {
    :pin_marked => before[..11] + pinned[11..]
    :pin_the_rest => before[..1] + pinned[1..]
    :pin_the_rest_and_draw => [Keepsake { ..before[0], id: "theirs", last_used: 2 }] + pinned[..11]
    :dye => [Keepsake { ..before[0], ground: :midnight }] + before[1..]
  }

  tab.store(:local, "cloths", json.encode(shelf))
  shelf.filter(kept => not before.has(kept))
}

test "whatever didn't fit is saved later or said to be lost, and undoes no other tab's work" {
  set_time_limit(6m)
  (mine, theirs) = (each(Mine.all), each(Theirs.all))
  tab = open_page()
  tab.store(:local, "cloths", saved_triangles(12, 90.0))
  tab.click("Wear cloth 1")
  tab.set_storage_full(true)
  match mine {
    :draw => print_flower(tab)
    :pin => tab.click("Pin")
    :dye => tab.click("Saffron")
  }

  dismiss_warning(tab)
  tab.set_storage_full(false)
  their_work = save_in_another_tab(tab, theirs)
  tab.click(css(".shelf button:nth-child(6)"))
  tab.click("Rosette")

  shelf = saved_cloths(tab)
  expect shelf.size == 12 and shelf[5].repeat == :rosette
  for it in their_work {
    expect shelf.any(kept => {
      kept.id == it.id
        and if theirs == :dye { kept.ground == it.ground } else { kept.is_pinned == it.is_pinned }
    })
  }

  is_saved = shelf.any(kept => match mine {
    :draw => kept.flower is not none
    :pin => kept.id == "old-0" and kept.is_pinned
    :dye => kept.id == "old-0" and kept.ground == :saffron
  })

  expect is_saved == not is_prevented(mine, theirs)
  expect tab.has_text(css("body"), "has been lost") == not is_saved and not is_warning(tab)

  shown = swatch_labels(tab)
  tab.reload()
  expect swatch_labels(tab) == shown
}

test "a loop is kept if the page is reloaded before she has caught up" {
  tab = open_page()
  draw_square(tab)
  tab.reload()
  expect tab.count(css(".shelf button")) == 1
  tab.click("Wear cloth 1")
  expect tab.attribute("Lagoon", "aria-pressed") == "true"
}

type Sequel = patience | escape | lesson | press | reload | close | hide | hide_and_return

test "whatever comes straight after a loop closes, it's saved once" {
  set_time_limit(3m)
  tab = open_page()
  draw_square(tab)
  match each(Sequel.all) {
    :patience => {}
    :escape => tab.press("escape")
    :lesson => tab.click("Fans")
    :press => drag_through(tab, [point(-300.0, 0.0)])
    :reload => tab.reload()
    :close => tab.close()
    :hide => tab.hide()
    :hide_and_return => {
      tab.hide()
      tab.show()
    }
  }

  wait(500ms)
  expect open_page().count(css(".shelf button")) == 1
}

test "an open line is still waiting after a look at another tab" {
  tab = open_page()
  drag_through(tab, [point(-300.0, 0.0), point(0.0, 0.0)])
  tab.pointer_up()
  tab.hide()
  tab.show()
  expect tab.is_visible("Rub it out")
}

test "a cloth that a closing tab leaves is saved by one that's open, and only once" {
  set_time_limit(2m)
  (first, second) = (open_page(), open_page())
  choose(first, 4)
  draw_dash(first)
  first.close()
  expect swatch_labels(second) == ["Wear cloth 1"] and saved_cloths(second).size == 1
  expect second.stored_keys(:local) == ["cloths"]
}

test "a cloth that the only tab leaves is saved, in its chosen style, by the next to open" {
  set_time_limit(2m)
  tab = page_with_flower()
  draw_dash(tab, length: 150)
  tab.click("Saffron")
  tab.close()

  next = open_page()
  expect saved_shelf(next) == ["4 on Saffron in Half-drop", "4 on Lagoon in Half-drop"]
  expect next.stored_keys(:local) == ["cloths"]
}

test "a saved stroke that no screen could hold is refused" {
  tab = open_page()
  tab.store(:local, "cloths", saved_triangles(1, 777.0).replace("777", "777000000"))
  tab.reload()
  expect tab.is_visible("Up to 12 that you draw are kept here.")
}

test "a shelf with an unreadable cloth opens empty, and the next save sets its text aside" {
  set_time_limit(2m)
  tab = page_with_flower()
  print_flower(tab)
  unreadable = (tab.stored(:local, "cloths") else "").replace("midnight", "plaid")
  tab.store(:local, "cloths", unreadable)
  tab.reload()
  expect swatch_labels(tab).is_empty()

  print_flower(tab)
  expect saved_shelf(tab) == ["4 on Lagoon in Half-drop"]
  expect tab.stored(:local, "cloths.unread") == unreadable
}

// Browsers hold text in these forms, so they're spelt out and not made from the types.
const shelf_before: List<Text> = [
  `[{"id":"old","strokes":[[{"x":0,"y":0},{"x":100,"y":0}]],"ground":"shea","repeat":"mirror",`,
  `"has_seam":false,"last_used":0,"flower":{"times":4,"let_go_at":{"x":100,"y":0}},`,
  `"is_pinned":false}]`,
]

const changes_left: List<Text> = [
  `[{"change":{"redye":["old","lagoon","mirror"]},"failed_on":[{"id":"old","ground":"shea",`,
  `"repeat":"mirror","flower":{"times":4,"let_go_at":{"x":100,"y":0}},"is_pinned":false,`,
  `"last_used":0}]},`,
  `{"change":{"wear":"old"}},`,
  `{"change":{"recount":["old",{"times":5,"let_go_at":{"x":100,"y":0}}]}},`,
  `{"change":{"pin":["old",null]}},`,
  `{"change":{"unpin":"old"}},`,
  `{"change":{"shelve":{"id":"new","strokes":[[{"x":0,"y":0},{"x":20,"y":0},{"x":0,"y":1.5}]],`,
  `"ground":"shea","repeat":"rosette","has_seam":true,"last_used":0,"is_pinned":false}}},`,
  `{"change":{"pin":["old",{"times":3,"let_go_at":{"x":100,"y":0}}]}}]`,
]

const shelf_after: List<Text> = [
  `[{"id":"new","strokes":[[{"x":0,"y":0},{"x":20,"y":0},{"x":0,"y":1.5}]],"ground":"shea",`,
  `"repeat":"rosette","has_seam":true,"last_used":2,"is_pinned":false},`,
  `{"id":"old","strokes":[[{"x":0,"y":0},{"x":100,"y":0}]],"ground":"lagoon","repeat":"mirror",`,
  `"has_seam":false,"last_used":1,"flower":{"times":3,"let_go_at":{"x":100,"y":0}},`,
  `"is_pinned":true}]`,
]

test "the shelf, and each kind of change that a closing tab leaves, keep their saved forms" {
  left = changes_left.join("")
  expect json.try_decode<List<Unsaved>>(left).map(it => json.encode(it)) == left

  tab = open_page()
  tab.store(:local, "cloths", shelf_before.join(""))
  tab.store(:local, "cloths.left.earlier", left)
  expect tab.stored(:local, "cloths") == shelf_after.join("")
  expect tab.stored_keys(:local) == ["cloths"]
}
