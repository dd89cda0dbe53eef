import test_tabs { BrowserTab, css, wait }
import ./colors { indigo, marigold }
import ./helpers {
  color_on, drag_through, draw_square, dye_on, is_greenish, open_page, parked_skirt_colors,
  skirt_colors,
}
import ./plane { point }

with test_tabs

fn page_with_cloth() -> BrowserTab {
  tab = open_page()
  draw_square(tab)
  wait(4s)
  tab
}

fn colors_between_motifs(tab: BrowserTab) -> List<Text> {
  List.filled_by(6, i => color_on(tab, "#cloth", point(110.0 + 2.0 * F64(i), 115.0)))
}

test "there's nothing to dye or save until there's a cloth" {
  tab = open_page()
  expect tab.is_disabled("Shea") and tab.is_disabled("Mirror")
  expect tab.is_disabled("Save as a picture")
}

test "choosing a ground dyes both the cloth and the dress" {
  tab = page_with_cloth()
  expect tab.attribute("Lagoon", "aria-pressed") == "true"
  expect colors_between_motifs(tab).has("#0b8472")

  tab.click("Hibiscus")
  wait(200ms)
  expect tab.attribute("Lagoon", "aria-pressed") == "false"
  expect colors_between_motifs(tab).has("#a51650")
  expect not colors_between_motifs(tab).has("#0b8472")
  expect not skirt_colors(tab).any(is_greenish)
}

test "the mirror repeat reflects the motif, and swaps its dyes" {
  tab = page_with_cloth()
  tab.click("Mirror")
  wait(200ms)

  // This is in the inner band of the bottom right fan, at this repeat's size.
  expect dye_on(tab, "#cloth", point(42.0, 66.0)) == marigold
  expect dye_on(tab, "#cloth", point(280.0 - 42.0, 66.0)) == indigo
  expect dye_on(tab, "#cloth", point(42.0, 280.0 - 66.0)) == indigo
  expect dye_on(tab, "#cloth", point(280.0 - 42.0, 280.0 - 66.0)) == marigold
}

test "the cloth is saved as a large PNG" {
  tab = page_with_cloth()
  tab.click("Save as a picture")
  wait(1s)
  [file] = tab.downloads() else panic("there should be one download")
  expect file.name == "grandmothers-cloth.png" and file.body[1..].starts_with("PNG")
  expect file.body.be32(16) == 2400 and file.body.be32(20) == 2400

  // A blank picture would compress to far less.
  expect file.body.size > 1_000_000
}

test "her dress changes on the tandem too, even when she has long been parked" {
  tab = page_with_cloth()
  drag_through(tab, [point(-100.0, 0.0), point(0.0, 0.0)])
  tab.pointer_up()
  wait(5s)
  expect parked_skirt_colors(tab).any(is_greenish)
  tab.click("Shea")
  wait(200ms)
  expect not parked_skirt_colors(tab).any(is_greenish)
}

test "asking for fans again chalks a square in place of a triangle" {
  tab = open_page()
  on_square = point(30.0, -90.0)
  tab.click("Fans")
  wait(100ms)
  expect color_on(tab, "#riders", on_square) == "clear"
  tab.click("Fans")
  wait(100ms)
  expect color_on(tab, "#riders", on_square) != "clear"
}

test "the next cloth has the next ground, and the same repeat" {
  tab = page_with_cloth()
  tab.click("Rosette")
  draw_square(tab)
  wait(1s)
  expect tab.attribute("Midnight", "aria-pressed") == "true"
  expect tab.attribute("Rosette", "aria-pressed") == "true"
}
