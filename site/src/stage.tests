import test_tabs { BrowserTab, css, open_blank_tab, wait }
import ./colors { green, indigo, ink, red }
import ./helpers {
  color_on, drag_through, draw_square, dye_on, hex, move_to, open_page, pixel_circle, pixel_on,
}
import ./plane { point, polar }

with test_tabs

fn open_phone() -> BrowserTab {
  tab = open_blank_tab()
  tab.add_touch_screen()
  tab.resize(390, 800, pixel_ratio: 2.0)
  tab.visit("/")
  tab.set_frame_rate(10)
  tab
}

test "on a phone, she rides under the finger, and a second finger is ignored" {
  tab = open_phone()
  expect not tab.overflows_horizontally(css("html"))
  tab.finger_down(css("#riders"), 50.0, 100.0)
  tab.finger_down(css("#riders"), 200.0, 400.0, finger: 2)
  tab.finger_move(css("#riders"), 100.0, 400.0, finger: 2)
  tab.finger_up(finger: 2)
  tab.finger_move(css("#riders"), 300.0, 100.0)
  wait(1s)

  // Her dots are 9 apart on the ground, which is 5.4 pixels here.
  expect hex(tab.color_at(css("#riders"), 50.0 + 5.0 * 5.4, 100.0)) == indigo
  expect hex(tab.color_at(css("#riders"), 150.0, 400.0)) == "clear"
  expect tab.texts(css(".hint p")) == ["Come back to the red ring, or cross her dots and let go."]
}

test "on a phone, a step of one pixel in a straight line doesn't put a kink in his ribbon" {
  tab = open_phone()
  tab.point_at(css("#riders"), 20.0, 100.0)
  tab.pointer_down()
  for x in 30..=290 by 10 {
    tab.point_at(css("#riders"), F64(x), if x < 100 { 100.0 } else { 101.0 })
  }

  wait(1s)

  // The ribbon reaches 6 pixels to each side, and a swing of 0.04 would move it by 3.
  for x in 150..200 by 4 {
    expect hex(tab.color_at(css("#riders"), F64(x), 101.0)) != "clear"
    expect hex(tab.color_at(css("#riders"), F64(x), 110.0)) == "clear"
  }
}

test "a touch that's interrupted leaves the line to be finished" {
  tab = open_phone()
  tab.finger_down(css("#riders"), 100.0, 200.0)
  tab.finger_move(css("#riders"), 250.0, 200.0)
  tab.finger_move(css("#riders"), 250.0, 350.0)
  tab.cancel_touch()
  expect tab.is_visible("Rub it out")

  tab.finger_down(css("#riders"), 250.0, 350.0)
  tab.finger_move(css("#riders"), 100.0, 200.0)
  tab.finger_up()
  wait(1s)
  expect tab.count(css(".shelf button")) == 1
}

test "a press on any part of the waiting riders keeps the open line" {
  set_time_limit(2m)
  way = polar(1.0, each(0.0, 2.2))
  tab = open_page()
  drag_through(tab, [way * -300.0, point(0.0, 0.0)])
  tab.pointer_up()
  wait(2s)

  grid = List.filled_by(98, i => point(F64(i / 7 * 14 - 20), F64(i % 7 * 12 - 36)).rotate(way))
  painted = grid.filter(place => pixel_on(tab, "#riders", place).a == 255)
  expect painted.size > 50
  for place in painted {
    drag_through(tab, [place])
    expect tab.has_text(css(".hint p"), "Come back to the red ring")
    tab.pointer_up()
    expect tab.is_visible("Rub it out")
  }

  drag_through(tab, [way.perpendicular() * 80.0, way.perpendicular() * 100.0])
  tab.pointer_up()
  expect not tab.is_visible("Rub it out")
}

test "after a stray click she hasn't moved, and the open line and both rings still show" {
  tab = open_page()
  circle = pixel_circle(120.0)
  drag_through(tab, circle[..=12])
  tab.pointer_up()
  wait(4s)

  // These are on the red ring, her dots and her reflector, and then along the green ring.
  places = [point(24.0, 0.0), circle[6], point(-239.0, 24.0)]
    + List.filled_by(9, i => circle[12] + polar(50.0, 2.4 + 0.02 * F64(i)))
  before = places.map(place => color_on(tab, "#riders", place))
  expect before[0] == red and before[1] != "clear" and before[2] == red and before.has(green)

  drag_through(tab, [point(-240.0, 300.0), point(-235.0, 300.0)])
  wait(500ms)
  tab.pointer_up()
  wait(500ms)
  expect places.map(place => color_on(tab, "#riders", place)) == before
  expect tab.is_visible("Rub it out") and tab.count(css(".shelf button")) == 0

  drag_through(tab, circle[12..])
  wait(1s)
  expect tab.count(css(".shelf button")) == 1
}

test "she follows a pointer that only hovers, and stays in the middle when the window changes" {
  tab = open_page()
  tab.press("escape")
  move_to(tab, point(0.0, -200.0))
  move_to(tab, point(0.0, 200.0))
  wait(5s)

  // She stops about 17 short of the pointer, so this is the back of her white skirt.
  expect color_on(tab, "#riders", point(0.0, 180.0)) == "#ffffff"
  tab.resize(1500, 800)
  wait(300ms)
  expect hex(tab.color_at(css("#riders"), 600.0, 580.0)) == "#ffffff"
}

test "for someone who prefers less motion, cloths appear at once" {
  tab = open_blank_tab()
  tab.set_reduced_motion(true)
  tab.visit("/")
  wait(100ms)
  first = color_on(tab, "#cloth", point(489.0, 399.0))
  expect first != "clear"

  draw_square(tab)
  wait(700ms)
  expect not ["clear", first].has(color_on(tab, "#cloth", point(489.0, 399.0)))
}

test "for someone who prefers less motion, she stays where the loop closed" {
  tab = open_blank_tab()
  tab.set_reduced_motion(true)
  tab.visit("/")
  tab.set_frame_rate(10)
  draw_square(tab)
  wait(1s)

  // This is the reflector behind her wheel.
  expect color_on(tab, "#riders", point(-24.0, -100.0)) == red
  wait(4s)
  expect color_on(tab, "#riders", point(-24.0, -100.0)) == red
}

test "neither Escape nor wearing a saved cloth moves her" {
  tab = open_page()
  draw_square(tab)
  drag_through(tab, [point(-300.0, 200.0), point(-100.0, 200.0)])
  tab.pointer_up()
  wait(500ms)
  expect color_on(tab, "#riders", point(-125.0, 200.0)) == red

  if each(true, false) { tab.press("escape") } else { tab.click("Wear cloth 1") }
  wait(500ms)
  expect color_on(tab, "#riders", point(-290.0, 200.0)) == "clear"
  expect color_on(tab, "#riders", point(-125.0, 200.0)) == red
}

test "nothing goes wrong for someone who presses things at random" {
  set_time_limit(3m)
  tab = open_page()
  draw_square(tab)
  wait(1s)
  tab.run_random_steps(30)
  expect tab.is_visible("Wear cloth 1")
}

test "a large loop gets a larger repeat, with her loop and its heart filled in" {
  set_time_limit(2m)
  tab = open_page()
  corners = [(0, -1), (1, -1), (1, 1), (-1, 1), (-1, -1), (0, -1)]
  drag_through(tab, corners.map(((x, y)) => point(F64(x), F64(y)) * 250.0))
  wait(4500ms)

  // At 1.4 times the usual size, the half-drop's motifs are 322 apart each way.
  for middle in [point(0.0, 0.0), point(322.0, 322.0), point(-322.0, -322.0)] {
    expect dye_on(tab, "#cloth", middle) == red
    expect dye_on(tab, "#cloth", middle + point(100.0, 60.0)) == ink
  }
}

test "a right click doesn't interrupt a lesson" {
  tab = open_page()
  tab.right_click(css("#riders"))
  expect tab.texts(css(".hint p")) == ["For daisies, add little curls on the outside."]
}
