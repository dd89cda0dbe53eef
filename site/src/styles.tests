// Ground and Repeat, for the cloth on the ground and for one that's coming.
import test_tabs { BrowserTab, css, wait }
import ./cloth { Ground, Repeat }
import ./colors { indigo, marigold }
import ./helpers {
  choose, cloth_sample, color_on, drag_through, draw_dash, draw_square, dye_on, expect_mark_on,
  is_greenish, open_page, page_with_flower, page_with_loops, parked_skirt_colors, print_flower,
  saved_ids, saved_shelf, skirt_colors, through,
}
import ./plane { point }

with test_tabs

fn page_with_cloth() -> BrowserTab {
  tab = open_page()
  draw_square(tab)
  wait(4s)
  tab
}

fn colors_between_motifs(tab: BrowserTab) -> List<Text> {
  List.filled_by(6, i => color_on(tab, "#cloth", point(110.0 + 2.0 * F64(i), 115.0)))
}

fn shows_style(tab: BrowserTab, ground: Ground, repeat: Repeat) -> Bool {
  tab.attribute(ground.label, "aria-pressed") == "true"
    and tab.attribute(repeat.label, "aria-pressed") == "true"
}

test "choosing a ground dyes both the cloth and the dress" {
  tab = page_with_cloth()
  expect tab.attribute("Lagoon", "aria-pressed") == "true"
  expect colors_between_motifs(tab).has("#0b8472")

  tab.click("Hibiscus")
  wait(200ms)
  expect tab.attribute("Lagoon", "aria-pressed") == "false"
  expect colors_between_motifs(tab).has("#a51650")
  expect not colors_between_motifs(tab).has("#0b8472")
  expect not skirt_colors(tab).any(is_greenish)
}

test "the mirror repeat reflects the motif, and swaps its dyes" {
  tab = page_with_cloth()
  tab.click("Mirror")
  wait(200ms)

  // This is in the inner band of the bottom right fan, at this repeat's size.
  expect dye_on(tab, "#cloth", point(42.0, 66.0)) == marigold
  expect dye_on(tab, "#cloth", point(280.0 - 42.0, 66.0)) == indigo
  expect dye_on(tab, "#cloth", point(42.0, 280.0 - 66.0)) == indigo
  expect dye_on(tab, "#cloth", point(280.0 - 42.0, 280.0 - 66.0)) == marigold
}

test "her dress changes on the tandem too, even when she has long been parked" {
  tab = page_with_cloth()
  drag_through(tab, [point(-100.0, 0.0), point(0.0, 0.0)])
  tab.pointer_up()
  wait(5s)
  expect parked_skirt_colors(tab).any(is_greenish)
  tab.click("Shea")
  wait(200ms)
  expect not parked_skirt_colors(tab).any(is_greenish)
}

test "the next cloth has the next ground, and the same repeat" {
  tab = page_with_cloth()
  tab.click("Rosette")
  draw_square(tab)
  wait(1s)
  expect tab.attribute("Midnight", "aria-pressed") == "true"
  expect tab.attribute("Rosette", "aria-pressed") == "true"
}

test "a new cloth is saved with the ground that it's printed on" {
  tab = open_page()
  draw_square(tab)
  draw_square(tab)
  tab.press("escape")
  expect tab.attribute("Midnight", "aria-pressed") == "true"
  tab.click("Wear cloth 1")
  expect tab.attribute("Midnight", "aria-pressed") == "true"
}

test "each new cloth takes the next ground, and the sixth is on the first again" {
  set_time_limit(3m)
  tab = page_with_loops(0)
  for _ in 0..6 { print_flower(tab) }
  grounds = ["Lagoon", "Midnight", "Hibiscus", "Saffron", "Shea", "Lagoon"]
  expect saved_shelf(tab).reversed() == grounds.map(ground => "4 on {ground} in Half-drop")
}

test "Ground and Repeat are for the flower that she's riding" {
  set_time_limit(3m)
  tab = page_with_flower()
  draw_dash(tab, length: 150)
  tab.click("Saffron")
  tab.click("Rosette")
  expect saved_shelf(tab) == ["4 on Lagoon in Half-drop"]
  expect shows_style(tab, :saffron, :rosette)
  expect tab.has_text(css(".hint p"), "She's riding")

  is_reloaded = each(false, true)
  if is_reloaded { tab.reload() } else { wait(5s) }
  expect saved_shelf(tab) == ["4 on Saffron in Rosette", "4 on Lagoon in Half-drop"]
  if is_reloaded { return }

  expect shows_style(tab, :saffron, :rosette)
  draw_dash(tab)
  tab.press("escape")
  expect saved_shelf(tab)[0] == "4 on Shea in Rosette"
}

test "a ground that's chosen during a lesson is for its cloth, and is given up with it" {
  set_time_limit(3m)
  tab = page_with_flower()
  wait(200ms)
  flower = cloth_sample(tab)
  tab.click("Petals")
  tab.click("Hibiscus")
  wait(6s)
  expect shows_style(tab, :hibiscus, :half_drop)
  expect saved_shelf(tab) == ["4 on Lagoon in Half-drop"]

  tab.click("Wear cloth 1")
  tab.click("Petals")
  tab.click("Hibiscus")
  tab.press("escape")
  wait(200ms)
  expect shows_style(tab, :lagoon, :half_drop) and cloth_sample(tab) == flower
  expect saved_shelf(tab) == ["4 on Lagoon in Half-drop"]
}

test "the last choice wins, and with no choice the cloth takes the next ground" {
  set_time_limit(2m)
  tab = page_with_flower()
  draw_dash(tab)
  tab.click("Mirror")
  expect shows_style(tab, :midnight, :mirror)
  tab.press("escape")
  draw_dash(tab)
  for label in ["Shea", "Rosette", "Lagoon", "Half-drop"] { tab.click(label) }
  choose(tab, 5)
  expect saved_shelf(tab)[..2] == ["4 on Lagoon in Half-drop", "4 on Midnight in Mirror"]
}

test "a choice isn't handed on from a lesson that another lesson or a drawing interrupts" {
  set_time_limit(2m)
  tab = page_with_flower()
  tab.click("Petals")
  tab.click("Shea")
  tab.click("Fans")
  expect shows_style(tab, :midnight, :half_drop)
  tab.click("Rosette")
  draw_dash(tab)
  tab.press("escape")
  expect saved_shelf(tab) == ["4 on Midnight in Half-drop", "4 on Lagoon in Half-drop"]
}

test "during a retry or an open line, Ground and Repeat restyle the cloth on the ground" {
  set_time_limit(2m)
  tab = page_with_flower()
  choose(tab, 6)
  tab.click("Shea")
  expect saved_shelf(tab) == ["4 on Shea in Half-drop"]
  choose(tab, 1)
  drag_through(tab, through([(-300, 0), (0, 0)]))
  tab.pointer_up()
  tab.click("Mirror")
  expect saved_shelf(tab) == ["6 on Shea in Mirror"] and tab.is_visible("Rub it out")
}

test "a flower keeps the style that was chosen for it when it's ridden at another count" {
  set_time_limit(2m)
  tab = page_with_flower()
  draw_dash(tab)
  for label in ["Saffron", "Mirror", "6"] { tab.click(label) }
  expect saved_shelf(tab) == ["4 on Saffron in Mirror", "4 on Lagoon in Half-drop"]
  expect tab.is_disabled("Pin")

  wait(5s)
  expect saved_shelf(tab) == ["6 on Saffron in Mirror", "4 on Lagoon in Half-drop"]
  expect not tab.is_disabled("Pin")
}

test "Ground is for the last cloth while she waits, and for the new one once a count closes it" {
  set_time_limit(2m)
  tab = page_with_flower()
  choose(tab, 1)
  draw_dash(tab)
  for label in ["Shea", "6", "Hibiscus"] { tab.click(label) }
  wait(5s)
  expect saved_shelf(tab) == ["6 on Hibiscus in Half-drop", "4 on Shea in Half-drop"]
}

test "a flower keeps its chosen ground if a cloth is worn as she rides, marked or not" {
  set_time_limit(3m)
  tab = page_with_loops(12)
  before = saved_ids(tab)
  expect_mark_on(tab, 12)
  tab.click("Wear cloth 1")
  choose(tab, 4)
  draw_dash(tab)
  tab.click("Saffron")
  if each(true, false) {
    tab.click("Wear cloth 12")
    expect tab.has_text(css(".hint p"), "She's riding") and tab.is_disabled("Pin")
    expect saved_ids(tab) == before
    wait(5s)
    expect saved_ids(tab)[1..] == before[..10] + before[11..]
  } else {
    tab.click("Wear cloth 5")
    expect saved_ids(tab)[1..] == before[..11]
  }

  expect saved_shelf(tab)[0] == "4 on Saffron in Mirror"
  expect saved_shelf(tab)[1..].all(cloth => cloth == "1 on Shea in Mirror")
}
