// Which cloths are on the shelf, which one goes next, and wearing them.
import test_tabs { css, wait }
import ./colors { marigold }
import ./helpers {
  cloth_sample, drag_through, draw_square, dye_on, expect_mark_on, hex, open_page, pixel_circle,
  print_square, saved_ids, saved_triangles,
}
import ./plane { point, polar }

with test_tabs

test "a cloth comes back after a reload just as it was left" {
  tab = open_page()
  draw_square(tab)
  wait(4s)
  tab.click("Saffron")
  tab.click("Rosette")
  before = cloth_sample(tab)

  tab.reload()
  tab.click("Wear cloth 1")
  wait(200ms)
  expect cloth_sample(tab) == before and not before.has("clear")
  expect tab.count(css("#cloth.faded")) == 0
  expect tab.attribute("Saffron", "aria-pressed") == "true"
}

test "a small loop comes back after a reload with his ribbon still joined" {
  tab = open_page()
  drag_through(tab, pixel_circle(16.0))
  tab.pointer_up()
  wait(5s)
  before = cloth_sample(tab)

  // She sets off down the page, so a wedge would be below the middle.
  for i in 0..12 {
    expect dye_on(tab, "#cloth", polar(50.0, 0.8 + 0.1 * F64(i))) == marigold
  }

  tab.reload()
  tab.click("Wear cloth 1")
  wait(200ms)
  expect cloth_sample(tab) == before
  expect dye_on(tab, "#cloth", polar(50.0, 1.2)) == marigold
}

test "of cloths that have gone equally long unused, the oldest makes room for a new one" {
  tab = open_page()
  tab.store(:local, "cloths", saved_triangles(12, 90.0))
  draw_square(tab)
  wait(1s)
  saved = tab.stored(:local, "cloths") else ""
  expect tab.count(css(".shelf button")) == 12
  expect saved.contains("old-10") and not saved.contains("old-11")
  expect tab.attribute("Wear cloth 1", "aria-pressed") == "true"
}

test "a favourite that has just been worn isn't the one to go" {
  tab = open_page()
  tab.store(:local, "cloths", saved_triangles(12, 90.0))
  tab.click("Wear cloth 12")
  tab.reload()
  draw_square(tab)
  wait(1s)
  saved = tab.stored(:local, "cloths") else ""
  expect saved.contains("old-11") and not saved.contains("old-10")
}

test "the twelfth cloth marks the first, wearing moves the mark, and only the marked one goes" {
  set_time_limit(3m)
  tab = open_page()
  for _ in 0..12 {
    expect tab.count(css(".mark")) == 0 and tab.count(css("#goes-next")) == 0
    print_square(tab)
  }

  drawn = saved_ids(tab)
  expect_mark_on(tab, 12)
  box = tab.bounding_box("Wear cloth 12")
  tab.click("Wear cloth 12")
  expect_mark_on(tab, 11)
  expect saved_ids(tab) == drawn and tab.bounding_box("Wear cloth 12") == box

  tab.reload()
  expect_mark_on(tab, 11)
  draw_square(tab)
  wait(1s)
  expect saved_ids(tab)[1..] == drawn[..10] + drawn[11..]
  expect_mark_on(tab, 11)
}

test "a full shelf from before there were marks has its oldest marked, and a lesson leaves it so" {
  saved = saved_triangles(12, 90.0).replace(`,"has_seam":false,"last_used":0`, "")
  expect not saved.contains("has_seam") and not saved.contains("last_used")
  tab = open_page()
  tab.store(:local, "cloths", saved)
  tab.reload()
  expect tab.count(css(".shelf button")) == 12
  expect_mark_on(tab, 12)

  tab.click("Petals")
  wait(6s)
  expect not tab.is_disabled("Save as a picture")
  expect tab.stored(:local, "cloths") == saved
  expect_mark_on(tab, 12)
}

test "the marked cloth is spared if it's worn while she's still finishing a loop" {
  tab = open_page()
  tab.store(:local, "cloths", saved_triangles(12, 90.0))
  before = saved_ids(tab)
  draw_square(tab)
  tab.click("Wear cloth 12")
  expect saved_ids(tab) == before
  expect_mark_on(tab, 11)
  wait(1s)
  expect saved_ids(tab)[1..] == before[..10] + before[11..]
}

test "a cloth that's worn in one tab is spared by another" {
  set_time_limit(2m)
  (first, second) = (open_page(), open_page())
  first.store(:local, "cloths", saved_triangles(12, 90.0))
  before = saved_ids(first)
  draw_square(second)
  first.click("Wear cloth 12")
  expect_mark_on(second, 11)
  wait(1s)
  expect saved_ids(first)[1..] == before[..10] + before[11..]
}

test "a lesson isn't kept, and dyeing its cloth doesn't change one that is" {
  tab = open_page()
  tab.store(:local, "cloths", saved_triangles(1, 90.0))
  tab.click("Wear cloth 1")
  tab.click("Fans")
  wait(4s)
  tab.click("Hibiscus")
  expect tab.attribute("Wear cloth 1", "aria-pressed") == "false"
  expect tab.stored(:local, "cloths")
    == saved_triangles(1, 90.0).replace(`"last_used":0`, `"last_used":1`)
}

test "a swatch shows its own motif" {
  tab = open_page()
  draw_square(tab)
  wait(1s)
  swatch = css(".shelf canvas")
  side = tab.bounding_box(swatch).width

  // The square's bottom fan is right of the middle, and there's nothing opposite it on the left.
  expect tab.color_at(swatch, 0.62 * side, 0.86 * side).a == 255
  expect tab.color_at(swatch, 0.38 * side, 0.86 * side).a == 0
}
