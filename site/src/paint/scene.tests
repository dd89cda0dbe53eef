import test_tabs { BrowserTab, wait }
import ../cloth { Ground }
import ../helpers { color_on, drag_through, draw_square, hex, open_page, pixel_on }
import ../plane { point, polar }

with test_tabs

// Her wheel is by the origin, and she faces right.
fn parked_on_cloth() -> BrowserTab {
  tab = open_page()
  draw_square(tab)
  drag_through(tab, [point(-100.0, 0.0), point(0.0, 0.0)])
  tab.pointer_up()
  wait(3s)
  tab.press("escape")
  wait(200ms)
  tab
}

test "a finished cloth isn't darkened a little way from the riders" {
  tab = parked_on_cloth()
  expect color_on(tab, "#riders", point(65.0, 0.0)) != "clear"
  expect color_on(tab, "#riders", point(65.0, 70.0)) == "clear"
}

test "on every ground the riders have a pale edge, then a dark one, and then nothing" {
  set_time_limit(2m)
  tab = parked_on_cloth()
  skirt = List.filled_by(6, i => (point(22.0, 0.0), 1.5 + 0.65 * F64(i)))
  front_wheel = List.filled_by(5, i => (point(156.0, 0.0), 0.6 * F64(i - 2)))
  for ground in Ground.all {
    tab.click(ground.label)
    wait(200ms)
    for (from, angle) in skirt + front_wheel {
      outward = List.filled_by(40, i => pixel_on(tab, "#riders", from + polar(2.0 * F64(i), angle)))
      edge = outward.find_last_where(it => hex(it) == wax) else panic("there's no pale edge")
      expect outward[edge..].any(it => it.a > 200 and max(it.r, max(it.g, it.b)) < 70)
      expect outward[edge + 8..].all(it => it.a == 0)
    }
  }
}
