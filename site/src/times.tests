// The choice of Times on the page, and the flowers that it makes.
import test_tabs { css, role, wait }
import ./colors { red }
import ./helpers {
  choose, chosen_times, cloth_sample, color_on, drag_through, draw_dash, expect_to_visit, move_to,
  open_page, page_with_flower, pixel_circle, pixel_on, saved_cloths, saved_track, saved_triangles,
  zigzag,
}
import ./plane { point }

with test_tabs

test "Times opens at 1, and each count is one click or key away" {
  tab = open_page()
  expect tab.count(role(:group, "Times")) == 1 and chosen_times(tab) == ["1"]
  expect tab.texts(css(".times button")) == List.filled_by(12, i => "{i + 1}")
  choose(tab, 11)
  expect chosen_times(tab) == ["11"]
  tab.press("tab")
  tab.press("enter")
  expect chosen_times(tab) == ["12"]
  tab.reload()
  expect chosen_times(tab) == ["1"]
}

test "Times can't be changed during a press, which may end off the stage" {
  tab = open_page()
  drag_through(tab, [point(0.0, 0.0)])
  expect tab.count(css(".times button:disabled")) == 12
  tab.point_at(css("h1"), 10.0, 10.0)
  expect tab.is_disabled("4")
  tab.pointer_up()
  expect tab.count(css(".times button:disabled")) == 0
}

test "a motion has no red ring, and only letting go ends it, as the hint says" {
  set_time_limit(2m)
  tab = open_page()
  tab.press("escape")
  choose(tab, 6)
  expect tab.texts(css(".hint p")) == ["Press, draw one motion and let go. She'll ride it 6 times."]
  drag_through(tab, pixel_circle(30.0))
  wait(2s)
  expect tab.texts(css(".hint p"))
    == ["Draw one motion. There's no ring, so it ends when you let go."]
  expect color_on(tab, "#riders", point(24.0, 0.0)) != red and saved_cloths(tab).is_empty()

  tab.pointer_up()
  expect tab.texts(css(".hint p")) == ["She's riding your motion 6 times."]
  wait(5s)
  expect saved_cloths(tab).size == 1
}

test "a flower comes back after a reload, and wearing it selects its count" {
  set_time_limit(2m)
  tab = open_page()
  choose(tab, 4)
  draw_dash(tab)
  wait(7s)
  before = cloth_sample(tab)
  expect saved_cloths(tab).size == 1 and not before.has("clear")
  expect_to_visit(saved_track(tab), [(100, 0), (100, 100), (0, 100), (0, 0)])

  tab.reload()
  tab.click("Wear cloth 1")
  wait(200ms)
  expect cloth_sample(tab) == before and chosen_times(tab) == ["4"]
}

test "a flower is saved whole, and once, if she's interrupted as soon as it's let go" {
  set_time_limit(2m)
  tab = open_page()
  choose(tab, 12)
  draw_dash(tab, length: 200)
  if each(true, false) { tab.press("escape") } else { tab.reload() }
  wait(1s)
  expect saved_cloths(tab).size == 1
  expect_to_visit(saved_track(tab), [(200, 0), (473, 473), (0, 746), (0, 0)])
}

test "the page says so when the dye runs out part of the way round" {
  set_time_limit(2m)
  tab = open_page()
  choose(tab, 12)
  drag_through(tab, zigzag())
  tab.pointer_up()
  tab.press("escape")
  expect tab.has_text(css(".toast"), "The dye ran out, so she printed what she had ridden.")
  expect saved_track(tab).steps.size == 16_000
}

test "lessons and other cloths ignore Times, and leave it alone" {
  set_time_limit(2m)
  tab = open_page()
  tab.store(:local, "cloths", saved_triangles(1, 90.0))
  choose(tab, 7)
  tab.click("Petals")
  expect tab.texts(css(".hint p")) == ["For petals, sway a little on the way round."]
  wait(6s)
  expect not tab.is_disabled("Save as a picture") and saved_cloths(tab).size == 1
  expect chosen_times(tab) == ["7"]

  tab.click("Wear cloth 1")
  expect chosen_times(tab) == ["7"]
}

test "a faint guide shows the other three sides of a flower at 4, and is never printed" {
  set_time_limit(3m)
  tab = open_page()
  choose(tab, 4)
  drag_through(tab, [point(0.0, 0.0), point(100.0, 0.0)])
  wait(1s)
  sides = [point(100.0, 70.0), point(50.0, 100.0), point(0.0, 70.0)]
  expect sides.all(place => 40 < pixel_on(tab, "#riders", place).a < 100)
  expect color_on(tab, "#riders", point(50.0, 70.0)) == "clear"

  // A cloth that's worn is painted from what was saved, with no guide anywhere near.
  tab.pointer_up()
  wait(3s)
  tab.click("Save as a picture")
  wait(1s)
  tab.reload()
  tab.click("Wear cloth 1")
  tab.click("Save as a picture")
  wait(1s)
  [drawn, worn] = tab.downloads() else panic("there should be two downloads")
  expect drawn.body == worn.body
}

test "the guide follows a move that's too small to steer her, though she has long been still" {
  tab = open_page()
  choose(tab, 12)
  drag_through(tab, [point(0.0, -300.0), point(100.0, -300.0)])
  wait(3500ms)
  (before, after) = (point(50.0, 73.0), point(50.0, 80.0))
  expect color_on(tab, "#riders", before) != "clear" and color_on(tab, "#riders", after) == "clear"
  move_to(tab, point(102.0, -300.0))
  wait(200ms)
  expect color_on(tab, "#riders", before) == "clear" and color_on(tab, "#riders", after) != "clear"
}

test "choosing 6 while she waits makes a new cloth of the open line, and leaves the last alone" {
  set_time_limit(2m)
  tab = page_with_flower()
  before = saved_cloths(tab)

  choose(tab, 1)
  draw_dash(tab)
  expect tab.has_text(css(".hint p"), "or choose 2 or more Times")
  choose(tab, 6)
  expect not tab.is_visible("Rub it out")
  wait(4s)
  expect before.size == 1 and saved_cloths(tab)[1..] == before
  expect_to_visit(saved_track(tab), [(100, 0), (150, 87), (100, 173), (0, 173), (-50, 87), (0, 0)])
}
