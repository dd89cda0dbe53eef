// Steps that the page tests share. Places are on the ground, whose origin is the stage's middle.
import test_tabs { BrowserTab, TestColor, css, open_tab, wait }
import ./plane { Point, point, polar }

// In a test's window the stage is 980 by 800, so a unit of the ground is one pixel.
const middle = point(490.0, 400.0)

pub fn open_page() -> BrowserTab {
  tab = open_tab("/")
  tab.set_frame_rate(10)
  tab
}

pub fn move_to(tab: BrowserTab, place: Point) {
  tab.point_at(css("#riders"), middle.x + place.x, middle.y + place.y)
}

// Leaves the pointer down.
pub fn drag_through(tab: BrowserTab, places: [Point]) {
  move_to(tab, places[0])
  tab.pointer_down()
  for place in places[1..] { move_to(tab, place) }
}

pub fn color_on(tab: BrowserTab, canvas: Str, place: Point) -> Text {
  hex(tab.color_at(css(canvas), middle.x + place.x, middle.y + place.y))
}

// The commonest color round a place, which sees past a vein of crackle or a line of wax.
pub fn dye_on(tab: BrowserTab, canvas: Str, place: Point) -> Text {
  colors = List.filled_by(5, i => color_on(tab, canvas, place + polar(F64(i) * 0.8, F64(i) * 2.4)))
  colors.max_by(color => colors.count(other => other == color)) else panic("there are five")
}

pub fn hex(color: TestColor) -> Text {
  if color.a == 0 { "clear" } else { "#{color.r.hex(2)}{color.g.hex(2)}{color.b.hex(2)}" }
}

// A square that's 200 across, round the middle of the stage, clockwise from the middle of its top.
pub fn draw_square(tab: BrowserTab) {
  corners = [(0, -1), (1, -1), (1, 1), (-1, 1), (-1, -1), (0, -1)]
  drag_through(tab, corners.map(((x, y)) => point(F64(x), F64(y)) * 100.0))
  tab.pointer_up()
}

// The colors in a row across the skirt of the portrait.
pub fn skirt_colors(tab: BrowserTab) -> List<TestColor> {
  box = tab.bounding_box(css("#portrait"))
  List.filled_by(12, i => {
    tab.color_at(
      css("#portrait"),
      box.width / 2.0 + box.height * F64(i - 6) / 60.0,
      box.height * 0.76,
    )
  })
}

pub fn is_greenish(color: TestColor) -> Bool { color.g > color.r + 60 and color.g > color.b }

// The colors along the side of her skirt, when she's parked at the origin and facing right.
pub fn parked_skirt_colors(tab: BrowserTab) -> List<TestColor> {
  List.filled_by(12, i => tab.color_at(css("#riders"), middle.x + 6.0 + F64(i), middle.y + 25.0))
}
