// Steps that the tests share. Places are on the ground, whose origin is the stage's middle.
import json
import math { tau }
import test_tabs { BrowserTab, TestColor, css, open_tab, wait }
import ./cloth { Ground }
import ./colors { indigo, marigold, red }
import ./drawing { replay }
import ./flower { Flower, Times }
import ./keepsake { Keepsake }
import ./loops { Loop }
import ./outing { Outing }
import ./plane { Point, distance, point, polar }
import ./sketch { Sketch }
import ./sweeps { Band }
import ./track { Track }

// In a test's window the stage is 980 by 800, so a unit of the ground is one pixel.
const middle = point(490.0, 400.0)

pub fn open_page() -> BrowserTab {
  tab = open_tab("/")
  tab.set_frame_rate(10)
  tab
}

pub fn move_to(tab: BrowserTab, place: Point) {
  tab.point_at(css("#riders"), middle.x + place.x, middle.y + place.y)
}

// Leaves the pointer down.
pub fn drag_through(tab: BrowserTab, places: [Point]) {
  move_to(tab, places[0])
  tab.pointer_down()
  for place in places[1..] { move_to(tab, place) }
}

pub fn pixel_on(tab: BrowserTab, canvas: Str, place: Point) -> TestColor {
  tab.color_at(css(canvas), middle.x + place.x, middle.y + place.y)
}

pub fn color_on(tab: BrowserTab, canvas: Str, place: Point) -> Text {
  hex(pixel_on(tab, canvas, place))
}

// The commonest color round a place, which sees past a vein of crackle or a line of wax.
pub fn dye_on(tab: BrowserTab, canvas: Str, place: Point) -> Text {
  colors = List.filled_by(5, i => color_on(tab, canvas, place + polar(F64(i) * 0.8, F64(i) * 2.4)))
  colors.max_by(color => colors.count(other => other == color)) else panic("there are five")
}

// Which of the three dyes show round a place, between the veins of crackle and the lines of wax.
pub fn dyes_near(place: Point, color_at: fn(Point) -> TestColor) -> List<Text> {
  colors = List.filled_by(4, i => color_at(place + polar(4.5, F64(i) * 1.6)))
  dyes: List<Text> = [indigo, marigold, red]

  // In a small print, the crackle blurs into the red.
  dyes.filter(
    dye => colors.any(it => difference(it, from_hex(dye)) <= if dye == red { 30 } else { 20 })
  )
}

// The dyes of the first cloth that's printed.
pub table lagoon_dye(band: Band, is_accent: Bool) -> Text {
  :undyed | _     => "none"
  :middle | _     => red
  :inner  | false => marigold
  :outer  | true  => marigold
  _       | _     => indigo
}

pub fn difference(a: TestColor, b: TestColor) -> Int {
  max(max((a.r - b.r).abs(), (a.g - b.g).abs()), max((a.b - b.b).abs(), (a.a - b.a).abs()))
}

fn from_hex(color: Str) -> TestColor {
  bits = color[1..].parse_digits(16) else panic("that isn't a color")
  TestColor { r: bits >> 16, g: (bits >> 8) & 255, b: bits & 255, a: 255 }
}

pub fn hex(color: TestColor) -> Text {
  if color.a == 0 { "clear" } else { "#{color.r.hex(2)}{color.g.hex(2)}{color.b.hex(2)}" }
}

// A square that's 200 across, round the middle of the stage, clockwise from the middle of its top.
pub fn draw_square(tab: BrowserTab) {
  corners = [(0, -1), (1, -1), (1, 1), (-1, 1), (-1, -1), (0, -1)]
  drag_through(tab, corners.map(((x, y)) => point(F64(x), F64(y)) * 100.0))
  tab.pointer_up()
}

pub fn print_square(tab: BrowserTab) {
  draw_square(tab)
  tab.press("escape")
}

// The colors in a row across the skirt of the portrait.
pub fn skirt_colors(tab: BrowserTab) -> List<TestColor> {
  box = tab.bounding_box(css("#portrait"))
  List.filled_by(12, i => {
    tab.color_at(
      css("#portrait"),
      box.width / 2.0 + box.height * F64(i - 6) / 60.0,
      box.height * 0.76,
    )
  })
}

pub fn is_greenish(color: TestColor) -> Bool { color.g > color.r + 60 and color.g > color.b }

// The colors along the side of her skirt, when she's parked at the origin and facing right.
pub fn parked_skirt_colors(tab: BrowserTab) -> List<TestColor> {
  List.filled_by(12, i => tab.color_at(css("#riders"), middle.x + 6.0 + F64(i), middle.y + 25.0))
}

// A circle from the origin, in whole pixels at 24 moves to a turn. `way` is 1 for clockwise, or -1.
pub fn pixel_circle(radius: F64, moves: Int = 24, way: F64 = 1.0) -> List<Point> {
  List.filled_by(moves + 1, i => {
    (polar(radius, way * tau * F64(i) / 24.0) - point(radius, 0.0)).map(part => part.round())
  })
}

pub fn through(corners: [(Int, Int)]) -> List<Point> {
  corners.map(((x, y)) => point(F64(x), F64(y)))
}

// Presses, moves and lets go. Returns the loop that she then finishes, if there is one.
pub fn draw(edit outing: Outing, path: [Point], pixel: F64 = 1.0) -> Loop? {
  _ = outing.press(path[0])
  for place in path { outing.move_to(place, pixel: pixel) }
  outing.release()
  outing.pass(60.0)
}

pub fn loop_from(path: [Point], times: Times = 1) -> Loop? {
  var outing = Outing()
  outing.times = times
  draw(edit outing, path)
}

pub fn closed_track(finished: Loop?) -> Track { finished?.track else panic("it should close") }

// Ten straight strokes, from the origin down to (0, 300).
pub fn zigzag() -> List<Point> { through(List.filled_by(11, i => (i % 2 * 300, i * 30))) }

// Strokes with neither a seam nor a flower, as the first release saved them.
pub fn plain(strokes: List<List<Point>>) -> Sketch {
  Sketch { strokes, has_seam: false, flower: none }
}

// The track that a sketch gives when it's ridden again, as it is after a reload.
pub fn replayed(sketch: Sketch?) -> Track {
  (replay(sketch else panic("it was drawn")) else panic("it has a stroke")).ride.course()
}

pub fn expect_same_track(one: Track, other: Track, within: F64 = 1e-4) {
  expect one.steps.size == other.steps.size
  for i, step in one.steps {
    expect distance(step.rear, other.steps[i].rear) < within
    expect distance(step.front(), other.steps[i].front()) < within
  }
}

// She passes within 5 of each place, in that order, and ends at the last.
pub fn expect_to_visit(track: Track, places: [(Int, Int)]) {
  var reached = 0
  for place in through(places) {
    reached += track.steps[reached..].find_where(step => distance(step.rear, place) <= 5.0)
      else panic("she missed ({place.x}, {place.y})")
  }

  expect distance(track.end().rear, through(places)[places.size - 1]) <= 5.0
}

pub fn cloth_sample(tab: BrowserTab) -> List<Text> {
  List.filled_by(12, i => color_on(tab, "#cloth", polar(70.0 + 8.0 * F64(i), F64(i))))
}

pub fn swatch_sample(tab: BrowserTab) -> List<Text> {
  List.filled_by(12, i => {
    place = point(16.0, 16.0) + polar(4.0 + F64(i), 2.4 * F64(i))
    hex(tab.color_at(css(".shelf button:first-child canvas"), place.x, place.y))
  })
}

pub fn saved_triangles(count: Int, size: F64) -> Text {
  stroke: List<Point> = [point(0.0, 0.0), point(size, 0.0), point(0.0, size), point(0.0, 0.0)]
  json.encode(List.filled_by(count, i => Keepsake {
    id: "old-{i}",
    strokes: [stroke],
    ground: :shea,
    repeat: :mirror,
  }))
}

pub fn saved_cloths(tab: BrowserTab) -> List<Keepsake> {
  json.try_decode<List<Keepsake>>(tab.stored(:local, "cloths") else "[]")
    else panic("it should be readable")
}

// Each saved cloth, newest first, as in "4 on Lagoon in Half-drop, pinned". A plain loop is at 1.
pub fn saved_shelf(tab: BrowserTab) -> List<Text> {
  saved_cloths(tab).map(kept => {
    pin = if kept.is_pinned { ", pinned" } else { "" }
    "{kept.flower?.times else 1} on {kept.ground.label} in {kept.repeat.label}{pin}"
  })
}

pub fn saved_ids(tab: BrowserTab) -> List<Text> { saved_cloths(tab).map(kept => copy kept.id) }

// Cloth 1 is the newest.
pub fn expect_mark_on(tab: BrowserTab, number: Int) {
  expect tab.count(css(".shelf button .mark")) == 1
  expect tab.count(css(".shelf button:nth-child({number}) .mark")) == 1
  expect tab.count(css(".shelf [aria-describedby]")) == 1
  expect tab.attribute("Wear cloth {number}", "aria-describedby") == "goes-next"
  expect tab.has_text(css("#goes-next"), "Cloth {number} goes next, unless worn.")
}

// The track of the newest cloth, as it would be ridden after a reload.
pub fn saved_track(tab: BrowserTab) -> Track {
  saved_cloths(tab)[0].cloth()?.motif.track else panic("it has a stroke")
}

pub fn choose(tab: BrowserTab, times: Times) { tab.click("{times}") }

pub fn chosen_times(tab: BrowserTab) -> List<Text> { tab.texts(css(".times [aria-pressed=true]")) }

// Drags straight to the right from the origin, and lets go.
pub fn draw_dash(tab: BrowserTab, length: Int = 100) {
  drag_through(tab, through([(0, 0), (length, 0)]))
  tab.pointer_up()
}

// Draws a dash at 4, and prints it without waiting for her.
pub fn print_flower(tab: BrowserTab, length: Int = 100) {
  choose(tab, 4)
  draw_dash(tab, length: length)
  tab.press("escape")
}

// The opening lesson has been given up, and the shelf has that many loops on Shea in Mirror.
pub fn page_with_loops(count: Int) -> BrowserTab {
  tab = open_page()
  if count > 0 { tab.store(:local, "cloths", saved_triangles(count, 90.0)) }
  tab.press("escape")
  tab
}

// The cloth on the ground is a flower at 4, on Lagoon in Half-drop. The shelf has that many others.
pub fn page_with_flower(others: Int = 0) -> BrowserTab {
  tab = page_with_loops(others)
  print_flower(tab)
  tab
}

// A full shelf that has a cloth on each ground in turn, and has those numbers pinned.
pub fn page_with_pins(numbers: [Int]) -> BrowserTab {
  tab = open_page()
  tab.store(:local, "cloths", saved_triangles(12, 90.0))
  var shelf = saved_cloths(tab)
  for i in 0..12 {
    shelf[i].ground = Ground.all[i % 5]
    shelf[i].is_pinned = numbers.has(i + 1)
  }

  tab.store(:local, "cloths", json.encode(shelf))
  tab
}

// What's saved for a dash of 100, besides its stroke.
pub fn flower_of(times: Times) -> Flower { Flower { times, let_go_at: point(100.0, 0.0) } }
