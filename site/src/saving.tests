// What reaches the browser's storage when it's full, and when other tabs are saving too.
import test_tabs { BrowserTab, css, wait }
import ./helpers { choose, draw_dash, open_page, saved_cloths }

with test_tabs

fn print_flower(tab: BrowserTab, length: Int) {
  choose(tab, 4)
  draw_dash(tab, length: length)
  tab.press("escape")
}

fn is_warning(tab: BrowserTab) -> Bool { tab.has_text(css("body"), "couldn't be saved") }

fn dismiss_warning(tab: BrowserTab) {
  expect is_warning(tab)
  tab.click("Dismiss")
  wait(500ms)
  expect not is_warning(tab)
}

fn swatch_labels(tab: BrowserTab) -> List<Text> {
  List.filled_by(tab.count(css(".shelf button")), i => {
    tab.name_of(css(".shelf button:nth-child({i + 1})"))
  })
}

test "after a save has failed and another tab has saved, this tab still saves" {
  set_time_limit(3m)
  first = open_page()
  print_flower(first, 100)
  second = open_page()
  second.click("Wear cloth 1")
  first.set_storage_full(true)
  print_flower(first, 150)
  dismiss_warning(first)

  first.set_storage_full(false)
  second.click("Pin")
  print_flower(first, 60)
  first.click("Pin")
  labels: List<Text> = ["Wear cloth 1, pinned", "Wear cloth 2", "Wear cloth 3, pinned"]
  expect swatch_labels(first) == labels and swatch_labels(second) == labels

  first.reload()
  expect swatch_labels(first) == labels
  expect saved_cloths(first).map(kept => kept.flower?.let_go_at.x else 0.0) == [60.0, 150.0, 100.0]
}

test "each cloth or pin that doesn't fit brings the warning back, and all are saved later" {
  set_time_limit(3m)
  tab = open_page()
  tab.set_storage_full(true)
  print_flower(tab, 100)
  dismiss_warning(tab)
  print_flower(tab, 100)
  dismiss_warning(tab)
  tab.click("Pin")
  expect is_warning(tab)

  tab.set_storage_full(false)
  print_flower(tab, 100)
  wait(500ms)
  expect not is_warning(tab)
  tab.reload()
  expect swatch_labels(tab) == ["Wear cloth 1", "Wear cloth 2, pinned", "Wear cloth 3"]
}
