// The Pin button, and what a pin does to the shelf, to counts and to other tabs.
import test_tabs { BrowserTab, css, role, wait }
import ./helpers {
  choose, chosen_times, cloth_sample, drag_through, draw_dash, draw_square, expect_mark_on,
  expect_to_visit, open_page, page_with_flower, page_with_pins, print_square, saved_cloths,
  saved_ids, saved_shelf, saved_track, saved_triangles, swatch_sample, through,
}
import ./keepsake { Keepsake }

with test_tabs

// Just those cloths are pinned, for the eye and for a screen reader.
fn expect_pins_on(tab: BrowserTab, numbers: [Int]) {
  for number in 1..=tab.count(css(".shelf button")) {
    swatch = ".shelf button:nth-child({number})"
    label = if numbers.has(number) { "Wear cloth {number}, pinned" } else { "Wear cloth {number}" }
    expect tab.attribute(css(swatch), "aria-label") == label
    expect tab.is_visible(css("{swatch} .pin")) == numbers.has(number)
  }

  expect tab.count(css(".pin")) == numbers.size
}

fn shows_pinned(tab: BrowserTab) -> Bool { tab.attribute("Pin", "aria-pressed") == "true" }

test "Pin follows the cloth on the ground, and works from the keyboard" {
  set_time_limit(2m)
  tab = page_with_pins([])
  expect tab.count(role(:button, "Pin")) == 1 and tab.is_disabled("Pin")
  tab.click("Wear cloth 1")
  tab.press("shift+tab")
  expect tab.is_focused("Pin") and not shows_pinned(tab)
  tab.press("enter")
  expect tab.is_focused("Pin") and shows_pinned(tab)
  expect_pins_on(tab, [1])

  tab.click("Wear cloth 2")
  expect not shows_pinned(tab)
  tab.click("Wear cloth 1, pinned")
  expect shows_pinned(tab)
  tab.press_in("Pin", "space")
  expect not shows_pinned(tab)
  expect_pins_on(tab, [])
}

test "a pinned loop outlasts twelve more, and takes its turn once it's unpinned" {
  set_time_limit(6m)
  tab = open_page()
  print_square(tab)
  tab.click("Pin")
  for _ in 0..11 { print_square(tab) }
  first_twelve = saved_ids(tab)
  expect_pins_on(tab, [12])
  expect_mark_on(tab, 11)

  print_square(tab)
  expect saved_ids(tab)[1..] == first_twelve[..10] + first_twelve[11..]
  expect_pins_on(tab, [12])

  tab.click("Wear cloth 12, pinned")
  tab.click("Pin")
  for _ in 0..11 {
    expect_mark_on(tab, 11)
    before = saved_ids(tab)
    print_square(tab)
    expect saved_ids(tab)[1..] == before[..10] + first_twelve[11..]
  }

  expect_pins_on(tab, [])
  expect_mark_on(tab, 12)
}

test "a shelf from before there were pins has none, and a lesson's cloth can't be pinned" {
  set_time_limit(2m)
  saved = saved_triangles(12, 90.0)
    .replace(`,"is_pinned":false`, "")
    .replace(`"last_used":0`, `"last_used":7`)
  expect not saved.contains("is_pinned")
  tab = open_page()
  tab.store(:local, "cloths", saved)
  tab.reload()
  expect_pins_on(tab, [])
  expect_mark_on(tab, 12)

  tab.click("Wear cloth 1")
  expect not tab.is_disabled("Pin")
  shelf = saved_cloths(tab)
  tab.click("Petals")
  wait(6s)
  expect tab.is_disabled("Pin") and not shows_pinned(tab) and saved_cloths(tab) == shelf
}

test "a cloth that another tab has pushed out can't be pinned" {
  tab = open_page()
  print_square(tab)
  expect not tab.is_disabled("Pin")
  tab.store(:local, "cloths", saved_triangles(1, 90.0))
  expect tab.is_disabled("Pin")
}

test "a twelfth pin is refused with a reason, and a new cloth is still kept" {
  set_time_limit(2m)
  tab = page_with_pins([1, 2, 3, 4, 6, 7, 8, 9, 10, 11, 12])
  tab.click("Wear cloth 5")
  expect tab.texts(css("#goes-next")) == ["Cloth 5 goes next, even if worn."]
  shelf = saved_cloths(tab)
  tab.click("Pin")
  expect tab.is_visible("You can pin 11, which leaves room for your next cloth. Unpin one first.")
  expect not shows_pinned(tab) and saved_cloths(tab) == shelf

  print_square(tab)
  expect saved_cloths(tab)[1..] == shelf[..4] + shelf[5..]
  tab.click("Wear cloth 2, pinned")
  tab.click("Pin")
  expect_mark_on(tab, 1)
}

test "Pin doesn't cost an open line" {
  tab = page_with_pins([])
  tab.click("Wear cloth 1")
  drag_through(tab, through([(-300, 0), (0, 0)]))
  tab.pointer_up()
  tab.click("Pin")
  expect_pins_on(tab, [1])
  expect tab.is_visible("Rub it out")
}

test "while she finishes a new loop, Pin waits for its cloth" {
  tab = page_with_pins([])
  tab.click("Wear cloth 3")
  draw_square(tab)
  expect tab.is_disabled("Pin")
  wait(1s)
  expect_pins_on(tab, [])
  tab.click("Pin")
  expect_pins_on(tab, [1])
}

test "while she rides a new flower, Pin waits, and a style is no change to the pinned one" {
  set_time_limit(3m)
  tab = page_with_flower()
  tab.click("Pin")
  draw_dash(tab, length: 150)
  tab.click("Saffron")
  tab.click("Rosette")
  expect saved_shelf(tab) == ["4 on Lagoon in Half-drop, pinned"] and tab.is_disabled("Pin")

  is_reloaded = each(false, true)
  if is_reloaded { tab.reload() } else { wait(5s) }
  expect saved_shelf(tab) == ["4 on Saffron in Rosette", "4 on Lagoon in Half-drop, pinned"]
  if not is_reloaded { expect not tab.is_disabled("Pin") }
}

test "during a lesson, Pin waits, and a style is no change to the pinned cloth" {
  set_time_limit(3m)
  tab = page_with_flower()
  tab.click("Pin")
  for label in ["Petals", "Shea", "Fans", "Rosette"] {
    tab.click(label)
    expect tab.is_disabled("Pin")
  }

  if each(false, true) { tab.press("escape") } else { wait(6s) }
  expect saved_shelf(tab) == ["4 on Lagoon in Half-drop, pinned"]
}

// She has begun no flower, and the next drawing will be ridden that many times.
fn expect_only_count(tab: BrowserTab, times: Int) {
  expect chosen_times(tab) == ["{times}"] and tab.count(css("#cloth.faded")) == 0
  expect tab.has_text(css(".hint p"), "She'll ride it {times} times.")
}

test "a count over a pinned flower is for the next drawing, until the flower is unpinned" {
  set_time_limit(4m)
  tab = page_with_flower()
  wait(200ms)
  (at_four, swatch) = (cloth_sample(tab), swatch_sample(tab))
  tab.click("Pin")
  pinned = saved_cloths(tab)[0]
  choose(tab, 6)
  expect_only_count(tab, 6)
  wait(1s)
  expect cloth_sample(tab) == at_four and swatch_sample(tab) == swatch

  draw_dash(tab)
  wait(7s)
  expect saved_shelf(tab) == ["6 on Midnight in Half-drop", "4 on Lagoon in Half-drop, pinned"]
  expect_to_visit(saved_track(tab), [(100, 0), (150, 87), (100, 173), (0, 173), (-50, 87), (0, 0)])
  expect saved_cloths(tab)[1] == pinned

  tab.reload()
  tab.click("Wear cloth 2, pinned")
  wait(200ms)
  expect chosen_times(tab) == ["4"] and cloth_sample(tab) == at_four
  tab.click("Hibiscus")
  tab.click("Mirror")
  wait(200ms)
  restyled = cloth_sample(tab)
  expect restyled != at_four
  expect saved_cloths(tab)[1]
    == Keepsake { ..pinned, ground: :hibiscus, repeat: :mirror, last_used: 3 }

  choose(tab, 3)
  tab.click("Pin")
  expect_only_count(tab, 3)
  wait(1s)
  expect cloth_sample(tab) == restyled
  expect saved_shelf(tab) == ["6 on Midnight in Half-drop", "4 on Hibiscus in Mirror"]

  choose(tab, 5)
  wait(7s)
  expect saved_shelf(tab) == ["6 on Midnight in Half-drop", "5 on Hibiscus in Mirror"]
  at_five = saved_cloths(tab)[1].cloth()?.motif.track else panic("it has a stroke")
  expect_to_visit(at_five, [(100, 0), (131, 95), (50, 154), (-31, 95), (0, 0)])
}

test "over a pinned flower, a count still changes a new flower and finishes an open line" {
  set_time_limit(2m)
  times = each(1, 4)
  tab = page_with_flower()
  tab.click("Pin")
  choose(tab, times)
  draw_dash(tab)
  choose(tab, 5)
  tab.press("escape")
  expect saved_shelf(tab) == ["5 on Midnight in Half-drop", "4 on Lagoon in Half-drop, pinned"]
}

test "Pin waits until she has ridden a flower afresh" {
  set_time_limit(2m)
  tab = page_with_flower()
  choose(tab, 3)
  expect tab.is_disabled("Pin")
  wait(4s)
  tab.click("Pin")
  expect saved_shelf(tab) == ["3 on Lagoon in Half-drop, pinned"]
}

// Both tabs are wearing the same flower.
fn pages_with_flower() -> (BrowserTab, BrowserTab) {
  (first, second) = (page_with_flower(), open_page())
  second.click("Wear cloth 1")
  wait(200ms)
  (first, second)
}

test "a flower that's pinned in one tab keeps its count in another" {
  set_time_limit(2m)
  (first, second) = pages_with_flower()
  at_four = cloth_sample(first)
  first.click("Pin")
  expect second.attribute("Pin", "aria-pressed") == "true" and second.is_visible(css(".pin"))
  choose(second, 6)
  expect_only_count(second, 6)
  wait(1s)
  expect cloth_sample(first) == at_four and cloth_sample(second) == at_four
  expect saved_shelf(first) == ["4 on Lagoon in Half-drop, pinned"]
}

test "a flower keeps its count if it's pinned while another tab is riding it afresh" {
  set_time_limit(4m)
  (first, second) = pages_with_flower()
  choose(second, 6)
  first.click("Pin")
  shelf = saved_cloths(first)
  expect saved_shelf(first) == ["4 on Lagoon in Half-drop, pinned"]
  match each("patience", "another count", "reload") {
    "patience" => {
      wait(5s)
      expect second.is_visible("That flower was pinned in another tab, so this count isn't kept.")
      expect second.is_disabled("Pin")
      expect second.attribute("Wear cloth 1, pinned", "aria-pressed") == "false"
      second.click("Shea")
    }
    "another count" => {
      choose(second, 3)
      second.press("escape")
    }
    else => second.reload()
  }

  expect saved_cloths(first) == shelf
}

test "the count that's pinned is the one on the ground, whatever another tab has tried" {
  set_time_limit(2m)
  (first, second) = pages_with_flower()
  swatch = swatch_sample(first)
  choose(second, 6)
  second.press("escape")
  expect saved_shelf(first) == ["6 on Lagoon in Half-drop"]
  first.click("Pin")
  expect saved_shelf(first) == ["4 on Lagoon in Half-drop, pinned"]
  expect swatch_sample(second) == swatch
}
