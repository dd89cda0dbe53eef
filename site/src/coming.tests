// Ground, Repeat and Pin while she's riding to a new cloth.
import test_tabs { BrowserTab, css, wait }
import ./cloth { Ground, Repeat }
import ./helpers { choose, cloth_sample, drag_through, draw_dash, open_page, saved_cloths, through }

with test_tabs

// A square on Lagoon in Half-drop is on the ground.
fn page_with_favourite() -> BrowserTab {
  tab = open_page()
  choose(tab, 4)
  draw_dash(tab)
  tab.press("escape")
  tab.click("Pin")
  tab
}

fn saved_styles(tab: BrowserTab) -> List<(Ground, Repeat, Bool)> {
  saved_cloths(tab).map(kept => (kept.ground, kept.repeat, kept.is_pinned))
}

fn shows_style(tab: BrowserTab, ground: Ground, repeat: Repeat) -> Bool {
  tab.attribute(ground.label, "aria-pressed") == "true"
    and tab.attribute(repeat.label, "aria-pressed") == "true"
}

test "Ground and Repeat are for the flower that she's riding, and Pin waits for it" {
  set_time_limit(3m)
  tab = page_with_favourite()
  draw_dash(tab, length: 150)
  tab.click("Saffron")
  tab.click("Rosette")
  expect saved_styles(tab) == [(:lagoon, :half_drop, true)]
  expect shows_style(tab, :saffron, :rosette) and tab.is_disabled("Pin")
  expect tab.has_text(css(".hint p"), "She's riding")

  is_reloaded = each(false, true)
  if is_reloaded { tab.reload() } else { wait(5s) }
  expect saved_styles(tab) == [(:saffron, :rosette, false), (:lagoon, :half_drop, true)]
  if is_reloaded { return }

  expect shows_style(tab, :saffron, :rosette) and not tab.is_disabled("Pin")
  draw_dash(tab)
  tab.press("escape")
  expect saved_styles(tab)[0] == (:shea, :rosette, false)
}

test "a ground that's chosen during a lesson is for its cloth, and is given up with it" {
  set_time_limit(3m)
  tab = page_with_favourite()
  wait(200ms)
  square = cloth_sample(tab)
  tab.click("Petals")
  tab.click("Hibiscus")
  wait(6s)
  expect shows_style(tab, :hibiscus, :half_drop)
  expect saved_styles(tab) == [(:lagoon, :half_drop, true)]

  tab.click("Wear cloth 1, pinned")
  tab.click("Petals")
  tab.click("Hibiscus")
  tab.press("escape")
  wait(200ms)
  expect shows_style(tab, :lagoon, :half_drop) and cloth_sample(tab) == square
  expect saved_styles(tab) == [(:lagoon, :half_drop, true)]
}

test "the last choice wins, and with no choice the cloth takes the next ground" {
  set_time_limit(2m)
  tab = page_with_favourite()
  draw_dash(tab)
  tab.click("Mirror")
  expect shows_style(tab, :midnight, :mirror)
  tab.press("escape")
  draw_dash(tab)
  for label in ["Shea", "Rosette", "Lagoon", "Half-drop"] { tab.click(label) }
  choose(tab, 5)
  expect saved_styles(tab)[..2] == [(:lagoon, :half_drop, false), (:midnight, :mirror, false)]
}

test "a choice isn't handed on from a lesson that another lesson or a drawing interrupts" {
  set_time_limit(2m)
  tab = page_with_favourite()
  tab.click("Petals")
  tab.click("Shea")
  tab.click("Fans")
  expect shows_style(tab, :midnight, :half_drop) and tab.is_disabled("Pin")
  tab.click("Rosette")
  draw_dash(tab)
  tab.press("escape")
  expect saved_styles(tab) == [(:midnight, :half_drop, false), (:lagoon, :half_drop, true)]
}

test "during a retry or an open line, Ground and Repeat restyle the cloth on the ground" {
  set_time_limit(2m)
  tab = page_with_favourite()
  tab.click("Pin")
  choose(tab, 6)
  tab.click("Shea")
  expect saved_styles(tab) == [(:shea, :half_drop, false)]
  choose(tab, 1)
  drag_through(tab, through([(-300, 0), (0, 0)]))
  tab.pointer_up()
  tab.click("Mirror")
  expect saved_styles(tab) == [(:shea, :mirror, false)] and tab.is_visible("Rub it out")
}
