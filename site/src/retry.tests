// Trying another count on a cloth that came from a motion.
import test_tabs { css, wait }
import ./flower { Flower }
import ./helpers {
  choose, chosen_times, cloth_sample, color_on, drag_through, draw_dash, draw_square,
  expect_to_visit, open_page, page_with_flower, saved_cloths, saved_ids, saved_shelf, saved_track,
  saved_triangles, swatch_sample, zigzag,
}
import ./keepsake { Keepsake }
import ./plane { point }

with test_tabs

test "other counts change the cloth and its swatch, and nothing else on a full shelf" {
  set_time_limit(4m)
  tab = page_with_flower(others: 11)
  tab.click("Hibiscus")
  tab.click("Rosette")
  wait(200ms)
  (shelf, at_four, swatch) = (saved_cloths(tab), cloth_sample(tab), swatch_sample(tab))

  choose(tab, 6)
  wait(500ms)
  choose(tab, 3)
  expect tab.texts(css(".hint p")) == ["She's riding your motion 3 times."]
  wait(6500ms)
  expect_to_visit(saved_track(tab), [(100, 0), (50, 87), (0, 0)])
  three = shelf[0].flower.map(it => Flower { ..it, times: 3 })
  expect saved_cloths(tab) == [Keepsake { ..shelf[0], flower: three }] + shelf[1..]
  expect tab.has_text(css("#goes-next"), "Cloth 12 goes next")
  for label in ["Hibiscus", "Rosette", "Wear cloth 1"] {
    expect tab.attribute(label, "aria-pressed") == "true"
  }

  (at_three, new_swatch) = (cloth_sample(tab), swatch_sample(tab))
  expect at_three != at_four and new_swatch != swatch

  tab.reload()
  tab.click("Wear cloth 1")
  wait(200ms)
  expect chosen_times(tab) == ["3"]
  expect cloth_sample(tab) == at_three and swatch_sample(tab) == new_swatch

  choose(tab, 4)
  wait(6500ms)
  expect cloth_sample(tab) == at_four and swatch_sample(tab) == swatch
  choose(tab, 1)
  wait(200ms)
  expect cloth_sample(tab) == at_four and saved_shelf(tab)[0] == "4 on Hibiscus in Rosette"
  expect tab.count(css("#cloth.faded")) == 0 and saved_ids(tab) == shelf.map(kept => copy kept.id)
}

test "a new flower that she's still riding is printed first, and is the one that changes" {
  set_time_limit(2m)
  tab = page_with_flower()
  draw_dash(tab, length: 60)
  choose(tab, 5)
  expect saved_shelf(tab) == ["4 on Midnight in Half-drop", "4 on Lagoon in Half-drop"]
  tab.reload()
  expect saved_shelf(tab) == ["5 on Midnight in Half-drop", "4 on Lagoon in Half-drop"]
}

test "a plain loop that she's still finishing is printed, and the flower before it is left alone" {
  set_time_limit(2m)
  tab = page_with_flower()
  choose(tab, 1)
  draw_square(tab)
  choose(tab, 5)
  wait(1s)
  choose(tab, 6)
  tab.reload()
  expect saved_shelf(tab) == ["1 on Midnight in Half-drop", "4 on Lagoon in Half-drop"]
}

test "a lower count completes a zigzag that the dye ran out on" {
  set_time_limit(3m)
  tab = open_page()
  choose(tab, 12)
  drag_through(tab, zigzag())
  tab.pointer_up()
  tab.reload()
  tab.click("Wear cloth 1")
  choose(tab, 3)
  tab.press("escape")
  expect saved_shelf(tab) == ["3 on Lagoon in Half-drop"] and tab.count(css(".toast")) == 0
  expect_to_visit(saved_track(tab), [(0, 300), (-260, 150), (0, 0)])
}

test "wearing a cloth during a retry gives the new count to the cloth that was tried" {
  set_time_limit(4m)
  number = each(1, 2, 12)
  tab = page_with_flower(others: 11)
  choose(tab, 6)
  tab.click("Wear cloth {number}")
  expect chosen_times(tab) == ["6"]
  expect tab.attribute("Wear cloth {number}", "aria-pressed") == "true"
  tab.reload()
  expect saved_shelf(tab)
    == ["6 on Lagoon in Half-drop"] + List<Text>.filled(11, "1 on Shea in Mirror")
}

test "choosing during a lesson or over its cloth only sets the count" {
  set_time_limit(2m)
  tab = page_with_flower()
  tab.click("Fans")
  choose(tab, 7)
  expect tab.has_text(css(".hint p"), "For fans")
  wait(5500ms)
  choose(tab, 8)
  expect tab.has_text(css(".hint p"), "She'll ride it 8 times")
  expect saved_shelf(tab) == ["4 on Lagoon in Half-drop"]
}

test "choosing over an older cloth changes neither it nor the tandem" {
  set_time_limit(2m)
  tab = page_with_flower(others: 1)
  tab.click("Wear cloth 2")
  wait(1s)
  (shelf, cloth) = (saved_cloths(tab), cloth_sample(tab))
  frame = List.filled_by(8, i => point(20.0 * F64(i) - 23.0, 0.0))
  expect frame.all(place => color_on(tab, "#riders", place) != "clear")
  choose(tab, 5)
  wait(500ms)
  expect frame.all(place => color_on(tab, "#riders", place) != "clear")
  expect saved_cloths(tab) == shelf and cloth_sample(tab) == cloth
  expect tab.count(css("#cloth.faded")) == 0
}

test "a flower that another tab has pushed out can still be tried, and doesn't come back" {
  set_time_limit(2m)
  tab = page_with_flower()
  tab.store(:local, "cloths", saved_triangles(1, 90.0))
  choose(tab, 3)
  expect tab.has_text(css(".hint p"), "She's riding your motion 3 times.")
  tab.press("escape")
  expect tab.stored(:local, "cloths") == saved_triangles(1, 90.0)
}

test "one tab's count and another's ground are both kept" {
  set_time_limit(2m)
  (first, second) = (page_with_flower(), open_page())
  second.click("Wear cloth 1")
  choose(first, 3)
  second.click("Shea")
  first.press("escape")
  second.click("Mirror")
  expect saved_shelf(first) == ["3 on Shea in Mirror"]
}
