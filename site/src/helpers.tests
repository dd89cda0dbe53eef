// Steps that the page tests share. Places are on the ground, whose origin is the stage's middle.
import test_tabs { BrowserTab, TestColor, css, open_tab, wait }
import ./plane { Point, point, polar }

// In a test's window the stage is 980 by 800, so a unit of the ground is one pixel.
const middle = point(490.0, 400.0)

pub fn open_page() -> BrowserTab {
  tab = open_tab("/")
  tab.set_frame_rate(10)
  tab
}

pub fn move_to(tab: BrowserTab, place: Point) {
  tab.point_at(css("#riders"), middle.x + place.x, middle.y + place.y)
}

// Leaves the pointer down.
pub fn drag_through(tab: BrowserTab, places: [Point]) {
  move_to(tab, places[0])
  tab.pointer_down()
  for place in places[1..] { move_to(tab, place) }
}

pub fn color_on(tab: BrowserTab, canvas: Str, place: Point) -> Text {
  hex(tab.color_at(css(canvas), middle.x + place.x, middle.y + place.y))
}

pub fn hex(color: TestColor) -> Text {
  if color.a == 0 { "clear" } else { "#{color.r.hex(2)}{color.g.hex(2)}{color.b.hex(2)}" }
}
