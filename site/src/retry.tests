// Trying another count on a cloth that came from a motion.
import test_tabs { BrowserTab, css, wait }
import ./flower { Flower }
import ./helpers {
  choose, chosen_times, cloth_sample, color_on, drag_through, draw_dash, draw_square,
  expect_to_visit, hex, open_page, page_with_flower, saved_cloths, saved_ids, saved_shelf,
  saved_track, saved_triangles, zigzag,
}
import ./keepsake { Keepsake }
import ./plane { point, polar }

with test_tabs

fn swatch_sample(tab: BrowserTab) -> List<Text> {
  List.filled_by(12, i => {
    place = point(16.0, 16.0) + polar(4.0 + F64(i), 2.4 * F64(i))
    hex(tab.color_at(css(".shelf button:first-child canvas"), place.x, place.y))
  })
}

test "other counts change the cloth and its swatch, and nothing else on a full shelf" {
  set_time_limit(4m)
  tab = page_with_flower(others: 11)
  tab.click("Hibiscus")
  tab.click("Rosette")
  wait(200ms)
  (shelf, at_four, swatch) = (saved_cloths(tab), cloth_sample(tab), swatch_sample(tab))

  choose(tab, 6)
  wait(500ms)
  choose(tab, 3)
  expect tab.texts(css(".hint p")) == ["She's riding your motion 3 times."]
  wait(6500ms)
  expect_to_visit(saved_track(tab), [(100, 0), (50, 87), (0, 0)])
  three = shelf[0].flower.map(it => Flower { ..it, times: 3 })
  expect saved_cloths(tab) == [Keepsake { ..shelf[0], flower: three }] + shelf[1..]
  expect tab.has_text(css("#goes-next"), "Cloth 12 goes next")
  for label in ["Hibiscus", "Rosette", "Wear cloth 1"] {
    expect tab.attribute(label, "aria-pressed") == "true"
  }

  (at_three, new_swatch) = (cloth_sample(tab), swatch_sample(tab))
  expect at_three != at_four and new_swatch != swatch

  tab.reload()
  tab.click("Wear cloth 1")
  wait(200ms)
  expect chosen_times(tab) == ["3"]
  expect cloth_sample(tab) == at_three and swatch_sample(tab) == new_swatch

  choose(tab, 4)
  wait(6500ms)
  expect cloth_sample(tab) == at_four and swatch_sample(tab) == swatch
  choose(tab, 1)
  wait(200ms)
  expect cloth_sample(tab) == at_four and saved_shelf(tab)[0] == "4 on Hibiscus in Rosette"
  expect tab.count(css("#cloth.faded")) == 0 and saved_ids(tab) == shelf.map(kept => copy kept.id)
}

test "a new flower that she's still riding is printed first, and is the one that changes" {
  set_time_limit(2m)
  tab = page_with_flower()
  draw_dash(tab, length: 60)
  choose(tab, 5)
  expect saved_shelf(tab) == ["4 on Midnight in Half-drop", "4 on Lagoon in Half-drop"]
  tab.reload()
  expect saved_shelf(tab) == ["5 on Midnight in Half-drop", "4 on Lagoon in Half-drop"]
}

test "a plain loop that she's still finishing is printed, and the flower before it is left alone" {
  set_time_limit(2m)
  tab = page_with_flower()
  choose(tab, 1)
  draw_square(tab)
  choose(tab, 5)
  wait(1s)
  choose(tab, 6)
  tab.reload()
  expect saved_shelf(tab) == ["1 on Midnight in Half-drop", "4 on Lagoon in Half-drop"]
}

test "a lower count completes a zigzag that the dye ran out on" {
  set_time_limit(3m)
  tab = open_page()
  choose(tab, 12)
  drag_through(tab, zigzag())
  tab.pointer_up()
  tab.reload()
  tab.click("Wear cloth 1")
  choose(tab, 3)
  tab.press("escape")
  expect saved_shelf(tab) == ["3 on Lagoon in Half-drop"] and tab.count(css(".toast")) == 0
  expect_to_visit(saved_track(tab), [(0, 300), (-260, 150), (0, 0)])
}

test "wearing a cloth during a retry gives the new count to the cloth that was tried" {
  set_time_limit(4m)
  number = each(1, 2, 12)
  tab = page_with_flower(others: 11)
  choose(tab, 6)
  tab.click("Wear cloth {number}")
  expect chosen_times(tab) == ["6"]
  expect tab.attribute("Wear cloth {number}", "aria-pressed") == "true"
  tab.reload()
  expect saved_shelf(tab)
    == ["6 on Lagoon in Half-drop"] + List<Text>.filled(11, "1 on Shea in Mirror")
}

test "choosing during a lesson or over its cloth only sets the count" {
  set_time_limit(2m)
  tab = page_with_flower()
  tab.click("Fans")
  choose(tab, 7)
  expect tab.has_text(css(".hint p"), "For fans")
  wait(5500ms)
  choose(tab, 8)
  expect tab.has_text(css(".hint p"), "She'll ride it 8 times")
  expect saved_shelf(tab) == ["4 on Lagoon in Half-drop"]
}

test "choosing over an older cloth changes neither it nor the tandem" {
  set_time_limit(2m)
  tab = page_with_flower(others: 1)
  tab.click("Wear cloth 2")
  wait(1s)
  (shelf, cloth) = (saved_cloths(tab), cloth_sample(tab))
  frame = List.filled_by(8, i => point(20.0 * F64(i) - 23.0, 0.0))
  expect frame.all(place => color_on(tab, "#riders", place) != "clear")
  choose(tab, 5)
  wait(500ms)
  expect frame.all(place => color_on(tab, "#riders", place) != "clear")
  expect saved_cloths(tab) == shelf and cloth_sample(tab) == cloth
  expect tab.count(css("#cloth.faded")) == 0
}

test "a flower that another tab has pushed out can still be tried, and doesn't come back" {
  set_time_limit(2m)
  tab = page_with_flower()
  tab.store(:local, "cloths", saved_triangles(1, 90.0))
  choose(tab, 3)
  expect tab.has_text(css(".hint p"), "She's riding your motion 3 times.")
  tab.press("escape")
  expect tab.stored(:local, "cloths") == saved_triangles(1, 90.0)
}

test "one tab's count and another's ground are both kept" {
  set_time_limit(2m)
  (first, second) = (page_with_flower(), open_page())
  second.click("Wear cloth 1")
  choose(first, 3)
  second.click("Shea")
  first.press("escape")
  second.click("Mirror")
  expect saved_shelf(first) == ["3 on Shea in Mirror"]
}

// She has begun no flower, and the next drawing will be ridden that many times.
fn expect_only_count(tab: BrowserTab, times: Int) {
  expect chosen_times(tab) == ["{times}"] and tab.count(css("#cloth.faded")) == 0
  expect tab.has_text(css(".hint p"), "She'll ride it {times} times.")
}

test "a count over a pinned flower is for the next drawing, until the flower is unpinned" {
  set_time_limit(4m)
  tab = page_with_flower()
  wait(200ms)
  (at_four, swatch) = (cloth_sample(tab), swatch_sample(tab))
  tab.click("Pin")
  pinned = saved_cloths(tab)[0]
  choose(tab, 6)
  expect_only_count(tab, 6)
  wait(1s)
  expect cloth_sample(tab) == at_four and swatch_sample(tab) == swatch

  draw_dash(tab)
  wait(7s)
  expect saved_shelf(tab) == ["6 on Midnight in Half-drop", "4 on Lagoon in Half-drop, pinned"]
  expect_to_visit(saved_track(tab), [(100, 0), (150, 87), (100, 173), (0, 173), (-50, 87), (0, 0)])
  expect saved_cloths(tab)[1] == pinned

  tab.reload()
  tab.click("Wear cloth 2, pinned")
  wait(200ms)
  expect chosen_times(tab) == ["4"] and cloth_sample(tab) == at_four
  tab.click("Hibiscus")
  tab.click("Mirror")
  wait(200ms)
  restyled = cloth_sample(tab)
  expect restyled != at_four
  expect saved_cloths(tab)[1]
    == Keepsake { ..pinned, ground: :hibiscus, repeat: :mirror, last_used: 3 }

  choose(tab, 3)
  tab.click("Pin")
  expect_only_count(tab, 3)
  wait(1s)
  expect cloth_sample(tab) == restyled
  expect saved_shelf(tab) == ["6 on Midnight in Half-drop", "4 on Hibiscus in Mirror"]

  choose(tab, 5)
  wait(7s)
  expect saved_shelf(tab) == ["6 on Midnight in Half-drop", "5 on Hibiscus in Mirror"]
  at_five = saved_cloths(tab)[1].cloth()?.motif.track else panic("it has a stroke")
  expect_to_visit(at_five, [(100, 0), (131, 95), (50, 154), (-31, 95), (0, 0)])
}

test "over a pinned flower, a count still changes a new flower and finishes an open line" {
  set_time_limit(2m)
  times = each(1, 4)
  tab = page_with_flower()
  tab.click("Pin")
  choose(tab, times)
  draw_dash(tab)
  choose(tab, 5)
  tab.press("escape")
  expect saved_shelf(tab) == ["5 on Midnight in Half-drop", "4 on Lagoon in Half-drop, pinned"]
}

test "Pin waits until she has ridden a flower afresh" {
  set_time_limit(2m)
  tab = page_with_flower()
  choose(tab, 3)
  expect tab.is_disabled("Pin")
  wait(4s)
  tab.click("Pin")
  expect saved_shelf(tab) == ["3 on Lagoon in Half-drop, pinned"]
}

// Both tabs are wearing the same flower.
fn pages_with_flower() -> (BrowserTab, BrowserTab) {
  (first, second) = (page_with_flower(), open_page())
  second.click("Wear cloth 1")
  wait(200ms)
  (first, second)
}

test "a flower that's pinned in one tab keeps its count in another" {
  set_time_limit(2m)
  (first, second) = pages_with_flower()
  at_four = cloth_sample(first)
  first.click("Pin")
  expect second.attribute("Pin", "aria-pressed") == "true" and second.is_visible(css(".pin"))
  choose(second, 6)
  expect_only_count(second, 6)
  wait(1s)
  expect cloth_sample(first) == at_four and cloth_sample(second) == at_four
  expect saved_shelf(first) == ["4 on Lagoon in Half-drop, pinned"]
}

test "a flower keeps its count if it's pinned while another tab is riding it afresh" {
  set_time_limit(4m)
  (first, second) = pages_with_flower()
  choose(second, 6)
  first.click("Pin")
  shelf = saved_cloths(first)
  expect saved_shelf(first) == ["4 on Lagoon in Half-drop, pinned"]
  match each("patience", "another count", "reload") {
    "patience" => {
      wait(5s)
      expect second.is_visible("That flower was pinned in another tab, so this count isn't kept.")
      expect second.is_disabled("Pin")
      expect second.attribute("Wear cloth 1, pinned", "aria-pressed") == "false"
      second.click("Shea")
    }
    "another count" => {
      choose(second, 3)
      second.press("escape")
    }
    else => second.reload()
  }

  expect saved_cloths(first) == shelf
}

test "the count that's pinned is the one on the ground, whatever another tab has tried" {
  set_time_limit(2m)
  (first, second) = pages_with_flower()
  swatch = swatch_sample(first)
  choose(second, 6)
  second.press("escape")
  expect saved_shelf(first) == ["6 on Lagoon in Half-drop"]
  first.click("Pin")
  expect saved_shelf(first) == ["4 on Lagoon in Half-drop, pinned"]
  expect swatch_sample(second) == swatch
}
