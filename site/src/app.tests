import test_tabs { css, wait }
import ./colors { indigo, ink, marigold, red, wax }
import ./helpers {
  choose, cloth_sample, color_on, drag_through, draw_dash, draw_square, dye_on, hex, is_greenish,
  move_to, open_page, parked_skirt_colors, saved_shelf, skirt_colors,
}
import ./plane { point, polar }

with test_tabs

test "the first cloth in README.md comes out as it says" {
  set_time_limit(2m)
  tab = open_page()
  choose(tab, 6)
  draw_dash(tab)
  wait(8s)
  expect saved_shelf(tab) == ["6 on Lagoon in Half-drop"] and not cloth_sample(tab).has("clear")

  for label in ["Saffron", "Rosette", "Save as a picture", "Wear cloth 1"] { tab.click(label) }
  wait(1s)
  expect saved_shelf(tab) == ["6 on Saffron in Rosette"] and tab.downloads().size == 1

  choose(tab, 1)
  draw_square(tab)
  wait(1s)
  expect saved_shelf(tab)[0] == "1 on Shea in Rosette"
}

test "her tyre lays dots along the pointer's path, and his swings a ribbon round the corner" {
  tab = open_page()
  drag_through(tab, [point(-300.0, -100.0), point(0.0, -100.0), point(0.0, 150.0)])
  wait(1s)

  // Her dots are 9 apart, and his ribbon begins a wheelbase along.
  expect color_on(tab, "#riders", point(-255.0, -100.0)) == indigo
  expect color_on(tab, "#riders", point(-251.0, -100.0)) == wax
  expect color_on(tab, "#riders", point(-200.0, -93.0)) == "clear"
  expect color_on(tab, "#riders", point(-158.0, -94.0)) == marigold

  // At the corner he rides a quarter of a circle whose radius is the wheelbase.
  expect [marigold, red].has(color_on(tab, "#riders", point(89.0, -5.0)))
  expect color_on(tab, "#riders", point(60.0, -40.0)) == "clear"

  // The frame ends up pointing down the page, from a stride short of the pointer.
  tab.pointer_up()
  wait(1s)
  expect color_on(tab, "#riders", point(0.0, 148.0 - 23.0)) == red
  expect color_on(tab, "#riders", point(0.0, 148.0 + 130.0 + 26.0)) == ink
}

test "after a swerve he makes an excuse, and then drops the subject" {
  tab = open_page()
  drag_through(tab, [point(-200.0, 0.0), point(-200.0, 100.0)])
  wait(500ms)
  expect tab.texts(css(".bubble")) == ["I meant to do that."]
  wait(3s)
  expect tab.count(css(".bubble")) == 0
}

test "closing a loop floods the space between the tracks, and nowhere else" {
  tab = open_page()
  draw_square(tab)
  wait(1200ms)

  // The frame fans out from each corner. These places are 30 and 110 from the bottom right one.
  expect dye_on(tab, "#riders", point(76.0, 119.0)) == marigold
  expect dye_on(tab, "#riders", point(20.0, 176.0)) == indigo
  expect color_on(tab, "#riders", point(60.0, 60.0)) == "clear"
  expect color_on(tab, "#riders", point(170.0, 170.0)) == "clear"

  // Between those two the dye is red, with darker veins.
  crackled = List.filled_by(12, i => color_on(tab, "#riders", point(36.0 + F64(i), 148.0)))
  expect crackled.has(red) and crackled.all(color => color <= red)
  expect crackled.any(color => color < "#a0")
}

test "the motif then repeats across the ground, with no bare patch" {
  tab = open_page()
  draw_square(tab)
  wait(4s)

  // The block reaches about 254 and a stamp 160, so the fan from the last test is 0.63 as large.
  for origin in [point(0.0, 0.0), point(-460.0, 0.0), point(230.0, 230.0), point(0.0, -460.0)] {
    expect dye_on(tab, "#cloth", origin + point(76.0, 119.0) * 0.63) == marigold
    expect dye_on(tab, "#cloth", origin + point(20.0, 176.0) * 0.63) == indigo
  }

  for corner in [point(-490.0, -400.0), point(489.0, 399.0)] {
    expect color_on(tab, "#cloth", corner) != "clear"
  }
}

test "she sets off again in a dress made from the cloth" {
  tab = open_page()
  draw_square(tab)
  wait(1500ms)
  expect tab.texts(css(".bubble")) == ["Exactly as I planned."]
  expect skirt_colors(tab).all(color => hex(color) == "#ffffff")
  expect color_on(tab, "#riders", point(0.0, -112.0)) == "#ffffff"

  wait(3s)
  expect skirt_colors(tab).any(is_greenish)
  expect color_on(tab, "#riders", point(0.0, -112.0)) == "clear"

  drag_through(tab, [point(-100.0, 0.0), point(0.0, 0.0)])
  tab.pointer_up()
  wait(1s)
  expect parked_skirt_colors(tab).any(is_greenish)
}

test "the page opens with a lesson, which ends in a cloth and an invitation" {
  tab = open_page()
  expect tab.texts(css(".hint p")) == ["For daisies, add little curls on the outside."]
  wait(9s)
  expect tab.texts(css(".hint p")) == ["Press and draw a loop. A little wiggle goes a long way."]
  expect color_on(tab, "#cloth", point(480.0, 390.0)) != "clear"

  tab.click("Fans")
  expect tab.texts(css(".hint p")) == ["For fans, ride straight and then turn a sharp corner."]
  expect tab.count(css("#cloth.faded")) == 1
  tab.press("escape")
  expect tab.count(css("#cloth.faded")) == 0
}

test "a line that's left open prints nothing until it's dragged on to the ring" {
  tab = open_page()
  drag_through(tab, [point(0.0, 0.0), point(200.0, 0.0), point(200.0, 200.0)])
  tab.pointer_up()
  wait(4s)
  expect tab.texts(css(".hint p"))
    == ["It isn't a loop yet. Drag her on to the red ring, or choose 2 or more Times."]
  expect color_on(tab, "#riders", point(-24.0, 0.0)) == red
  expect color_on(tab, "#cloth", point(0.0, 0.0)) == "clear"

  drag_through(tab, [point(190.0, 210.0), point(10.0, 10.0)])
  wait(4s)
  expect color_on(tab, "#cloth", point(0.0, 0.0)) != "clear"
}

test "an open line can be rubbed out" {
  tab = open_page()
  drag_through(tab, [point(-300.0, 0.0), point(200.0, 0.0)])
  tab.pointer_up()
  wait(1s)
  expect color_on(tab, "#riders", point(0.0, 0.0)) != "clear"
  tab.click("Rub it out")
  wait(200ms)
  expect color_on(tab, "#riders", point(0.0, 0.0)) == "clear"
}

test "the longest scribble is printed when the dye runs out, and can be worn again" {
  set_time_limit(3m)
  tab = open_page()
  drag_through(tab, [point(-480.0, -390.0)] + List.filled_by(40, i => polar(380.0, F64(i) * 2.4)))
  wait(1s)
  expect tab.has_text(css(".toast"), "The dye ran out")

  tab.pointer_up()
  tab.reload()
  tab.click("Wear cloth 1")
  wait(200ms)
  expect color_on(tab, "#cloth", point(0.0, 0.0)) != "clear"
}
