import test_tabs { css, wait }
import ./helpers { color_on, draw_square, open_page, page_with_pins }
import ./plane { point }

with test_tabs

test "there's nothing to dye or save until there's a cloth" {
  tab = open_page()
  expect tab.is_disabled("Shea") and tab.is_disabled("Mirror")
  expect tab.is_disabled("Save as a picture")
}

test "the cloth is saved as a large PNG" {
  tab = open_page()
  draw_square(tab)
  wait(4s)
  tab.click("Save as a picture")
  wait(1s)
  [file] = tab.downloads() else panic("there should be one download")
  expect file.name == "grandmothers-cloth.png" and file.body[1..].starts_with("PNG")
  expect file.body.be32(16) == 2400 and file.body.be32(20) == 2400

  // A blank picture would compress to far less.
  expect file.body.size > 1_000_000
}

test "asking for fans again chalks a square in place of a triangle" {
  tab = open_page()
  on_square = point(30.0, -90.0)
  tab.click("Fans")
  wait(100ms)
  expect color_on(tab, "#riders", on_square) == "clear"
  tab.click("Fans")
  wait(100ms)
  expect color_on(tab, "#riders", on_square) != "clear"
}

test "a full shelf needs no scrolling at 1280 by 800, leaves room for her, and fits a phone" {
  set_time_limit(2m)
  tab = page_with_pins([1, 2, 3, 4, 5, 7, 8, 9, 10, 11, 12][..each(0, 3, 11)])
  last = tab.bounding_box("Save as a picture")
  expect last.y + last.height <= 800.0 and tab.bounding_box(css("#portrait")).height >= 200.0
  tab.scroll_by(css(".panel"), 0.0, 100.0)
  expect tab.bounding_box("Save as a picture") == last
  expect not tab.overflows_horizontally(css(".panel"))
  tab.resize(390, 800)
  expect not tab.overflows_horizontally(css("html"))
}
