import test_tabs { BrowserTab, wait }
import ../helpers { color_on, drag_through, draw_square, open_page }
import ../plane { point }

with test_tabs

// Her wheel is by the origin, and she faces right.
fn parked_on_cloth() -> BrowserTab {
  tab = open_page()
  draw_square(tab)
  drag_through(tab, [point(-100.0, 0.0), point(0.0, 0.0)])
  tab.pointer_up()
  wait(3s)
  tab.press("escape")
  wait(200ms)
  tab
}

test "a finished cloth isn't darkened a little way from the riders" {
  tab = parked_on_cloth()
  expect color_on(tab, "#riders", point(65.0, 0.0)) != "clear"
  expect color_on(tab, "#riders", point(65.0, 70.0)) == "clear"
}
