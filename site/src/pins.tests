// The Pin button, and what it does to the shelf.
import json
import test_tabs { BrowserTab, css, role, wait }
import ./cloth { Ground }
import ./helpers {
  drag_through, draw_square, expect_mark_on, open_page, saved_cloths, saved_ids, saved_triangles,
  through,
}

with test_tabs

// A full shelf that has a cloth on each ground in turn, and has those numbers pinned.
fn page_with_pins(numbers: [Int]) -> BrowserTab {
  tab = open_page()
  tab.store(:local, "cloths", saved_triangles(12, 90.0))
  var shelf = saved_cloths(tab)
  for i in 0..12 {
    shelf[i].ground = Ground.all[i % 5]
    shelf[i].is_pinned = numbers.has(i + 1)
  }

  tab.store(:local, "cloths", json.encode(shelf))
  tab
}

// Just those cloths are pinned, for the eye and for a screen reader.
fn expect_pins_on(tab: BrowserTab, numbers: [Int]) {
  for number in 1..=tab.count(css(".shelf button")) {
    swatch = ".shelf button:nth-child({number})"
    label = if numbers.has(number) { "Wear cloth {number}, pinned" } else { "Wear cloth {number}" }
    expect tab.attribute(css(swatch), "aria-label") == label
    expect tab.is_visible(css("{swatch} .pin")) == numbers.has(number)
  }

  expect tab.count(css(".pin")) == numbers.size
}

fn shows_pinned(tab: BrowserTab) -> Bool { tab.attribute("Pin", "aria-pressed") == "true" }

fn print_square(tab: BrowserTab) {
  draw_square(tab)
  tab.press("escape")
}

test "Pin follows the cloth on the ground, and works from the keyboard" {
  set_time_limit(2m)
  tab = page_with_pins([])
  expect tab.count(role(:button, "Pin")) == 1 and tab.is_disabled("Pin")
  tab.click("Wear cloth 1")
  tab.press("shift+tab")
  expect tab.is_focused("Pin") and not shows_pinned(tab)
  tab.press("enter")
  expect tab.is_focused("Pin") and shows_pinned(tab)
  expect_pins_on(tab, [1])

  tab.click("Wear cloth 2")
  expect not shows_pinned(tab)
  tab.click("Wear cloth 1, pinned")
  expect shows_pinned(tab)
  tab.press_in("Pin", "space")
  expect not shows_pinned(tab)
  expect_pins_on(tab, [])
}

test "a pinned loop outlasts twelve more, and takes its turn once it's unpinned" {
  set_time_limit(6m)
  tab = open_page()
  print_square(tab)
  tab.click("Pin")
  for _ in 0..11 { print_square(tab) }
  first_twelve = saved_ids(tab)
  expect_pins_on(tab, [12])
  expect_mark_on(tab, 11)

  print_square(tab)
  expect saved_ids(tab)[1..] == first_twelve[..10] + first_twelve[11..]
  expect_pins_on(tab, [12])

  tab.click("Wear cloth 12, pinned")
  tab.click("Pin")
  for _ in 0..11 {
    expect_mark_on(tab, 11)
    before = saved_ids(tab)
    print_square(tab)
    expect saved_ids(tab)[1..] == before[..10] + first_twelve[11..]
  }

  expect_pins_on(tab, [])
  expect_mark_on(tab, 12)
}

test "a shelf from before there were pins has none, and a lesson's cloth can't be pinned" {
  set_time_limit(2m)
  saved = saved_triangles(12, 90.0)
    .replace(`,"is_pinned":false`, "")
    .replace(`"last_used":0`, `"last_used":7`)
  expect not saved.contains("is_pinned")
  tab = open_page()
  tab.store(:local, "cloths", saved)
  tab.reload()
  expect_pins_on(tab, [])
  expect_mark_on(tab, 12)

  tab.click("Wear cloth 1")
  expect not tab.is_disabled("Pin")
  shelf = saved_cloths(tab)
  tab.click("Petals")
  wait(6s)
  expect tab.is_disabled("Pin") and not shows_pinned(tab) and saved_cloths(tab) == shelf
}

test "a cloth that another tab has pushed out can't be pinned" {
  tab = open_page()
  print_square(tab)
  expect not tab.is_disabled("Pin")
  tab.store(:local, "cloths", saved_triangles(1, 90.0))
  expect tab.is_disabled("Pin")
}

test "if a pin can't be saved the page says so, and it's saved with the next change" {
  set_time_limit(2m)
  tab = page_with_pins([])
  tab.click("Wear cloth 1")
  tab.set_storage_full(true)
  tab.click("Pin")
  expect tab.has_text(css("body"), "couldn't be saved") and not saved_cloths(tab)[0].is_pinned
  tab.set_storage_full(false)
  tab.click("Shea")
  expect saved_cloths(tab)[0].is_pinned
}

test "a twelfth pin is refused with a reason, and a new cloth is still kept" {
  set_time_limit(2m)
  tab = page_with_pins([1, 2, 3, 4, 6, 7, 8, 9, 10, 11, 12])
  tab.click("Wear cloth 5")
  expect tab.texts(css("#goes-next")) == ["Cloth 5 goes next, even if worn."]
  shelf = saved_cloths(tab)
  tab.click("Pin")
  expect tab.is_visible("You can pin 11, which leaves room for your next cloth. Unpin one first.")
  expect not shows_pinned(tab) and saved_cloths(tab) == shelf

  print_square(tab)
  expect saved_cloths(tab)[1..] == shelf[..4] + shelf[5..]
  tab.click("Wear cloth 2, pinned")
  tab.click("Pin")
  expect_mark_on(tab, 1)
}

test "Pin doesn't cost an open line" {
  tab = page_with_pins([])
  tab.click("Wear cloth 1")
  drag_through(tab, through([(-300, 0), (0, 0)]))
  tab.pointer_up()
  tab.click("Pin")
  expect_pins_on(tab, [1])
  expect tab.is_visible("Rub it out")
}

test "while she finishes a new loop, Pin waits for its cloth" {
  tab = page_with_pins([])
  tab.click("Wear cloth 3")
  draw_square(tab)
  expect tab.is_disabled("Pin")
  wait(1s)
  expect_pins_on(tab, [])
  tab.click("Pin")
  expect_pins_on(tab, [1])
}

test "pins and the mark have room, on a laptop and on a phone" {
  set_time_limit(2m)
  tab = page_with_pins([1, 2, 3, 4, 5, 7, 8, 9, 10, 11, 12][..each(3, 11)])
  last = tab.bounding_box("Save as a picture")
  expect last.y + last.height <= 800.0 and tab.bounding_box(css("#portrait")).height >= 200.0
  tab.scroll_by(css(".panel"), 0.0, 100.0)
  expect tab.bounding_box("Save as a picture") == last
  expect not tab.overflows_horizontally(css(".panel"))
  tab.resize(390, 800)
  expect not tab.overflows_horizontally(css("html"))
}
