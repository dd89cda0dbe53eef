import math { pi }
import test_tabs { BrowserTab, wait }
import ../cloth { Ground, Repeat }
import ../colors { ink }
import ../helpers {
  difference, drag_through, dye_on, dyes_near, hex, lagoon_dye, open_page, pixel_on,
}
import ../motif { Motif }
import ../pictures { Picture }
import ../plane { polar }
import ../sweeps { Shape, patches, track_of }

with test_tabs

// Where a print of the motif should be, and where the right and the bottom of its block should go.
data Print { at: Point, right: Point, down: Point, is_accent: Bool = false }

fn upright(x: F64, y: F64, across: F64, down: F64, is_accent: Bool = false) -> Print {
  Print { at: point(x, y), right: point(across, 0.0), down: point(0.0, down), is_accent }
}

fn in_ring(distance: F64, angle: F64, radius: F64) -> Print {
  (right, down) = (polar(radius, angle), polar(radius, angle + pi / 2.0))
  Print { at: polar(distance, angle), right, down, is_accent: true }
}

// One of each kind of print, most of them from a neighboring tile.
fn prints_of(repeat: Repeat) -> List<Print> {
  match repeat {
    :half_drop => [
      upright(0.0, 0.0, 160.0, 160.0),
      upright(-230.0, -230.0, -160.0, -160.0),
      upright(-230.0, 0.0, -64.0, 64.0, is_accent: true),
      upright(0.0, 230.0, -64.0, 64.0, is_accent: true),
    ]
    :mirror => [
      upright(0.0, 0.0, 140.0, 140.0),
      upright(-280.0, 0.0, -140.0, 140.0, is_accent: true),
      upright(0.0, -280.0, 140.0, -140.0, is_accent: true),
      upright(280.0, -280.0, -140.0, -140.0),
      in_ring(198.0, 0.75 * pi, 50.0),
    ]
    :rosette => [
      upright(0.0, 0.0, 185.0, 185.0),
      upright(-300.0, 300.0, -120.0, 120.0),
      in_ring(244.0, pi / 12.0, 57.0),
      in_ring(244.0, 1.25 * pi, 57.0),
    ]
  }
}

fn page_with(shape: Shape) -> BrowserTab {
  tab = open_page()
  drag_through(tab, shape.stroke())
  tab.pointer_up()
  wait(4s)
  tab
}

test "every print in a repeat is the loop that was ridden, turned or mirrored as it should be" {
  set_time_limit(3m)
  (shape, repeat) = each(
    (Shape.lopsided, Repeat.half_drop),
    (Shape.counterclockwise, Repeat.mirror),
    (Shape.figure_eight, Repeat.rosette),
    (Shape.pentagram, Repeat.half_drop),
    (Shape.let_go, Repeat.mirror),
  )

  tab = page_with(shape)
  tab.click(repeat.label)
  wait(200ms)
  motif = Motif(track_of(shape.stroke()))
  scale = (motif.radius / 260.0).clamp(1.0, 1.4)
  dyed = patches(motif.track, 2).filter(patch => patch.band != :undyed)
  for print in prints_of(repeat) {
    shown = dyed.filter(patch => is_on_stage(printed(motif, print, patch.at) * scale))
    expect shown.size >= 2
    for patch in shown {
      dyes = dyes_near(patch.at, it => pixel_on(tab, "#cloth", printed(motif, print, it) * scale))
      expect dyes == [lagoon_dye(patch.band, print.is_accent)]
    }
  }

  // The middle is left out, since it holds a small copy of the motif.
  for patch in patches(motif.track, 4) {
    if patch.band != :undyed or (patch.at - motif.middle).length() < motif.clearing() { continue }
    first = prints_of(repeat)[0]
    expect dyes_near(patch.at, it => pixel_on(tab, "#cloth", printed(motif, first, it) * scale))
      .is_empty()
  }
}

test "a loop that was closed by letting go is filled in, but not between its loose ends" {
  tab = page_with(:let_go)
  motif = Motif(track_of(Shape.let_go.stroke()))
  first = prints_of(:half_drop)[0]
  expect motif.radius < 260.0
  expect dye_on(tab, "#cloth", printed(motif, first, point(80.0, 62.0))) == ink
  expect dye_on(tab, "#cloth", printed(motif, first, point(-90.0, -60.0))) != ink
}

test "the saved picture shows the cloth that's on the ground, and copies of it join up" {
  set_time_limit(3m)
  (shape, repeat, ground) = each(
    (Shape.lopsided, Repeat.half_drop, Ground.hibiscus),
    (Shape.figure_eight, Repeat.mirror, Ground.shea),
    (Shape.let_go, Repeat.rosette, Ground.midnight),
  )

  tab = page_with(shape)
  tab.click(repeat.label)
  tab.click(ground.label)
  tab.click("Save as a picture")
  wait(1s)
  picture = Picture(tab.downloads()[0].body)
  scale = (Motif(track_of(shape.stroke())).radius / 260.0).clamp(1.0, 1.4)
  expect_same_as_ground(tab, picture, 2.0 * repeat.tile * scale, ground)
  expect_to_join_up(picture)
}

// The picture covers a square of the ground that has this side. It has finer pixels, so the two are
// only compared where its color is flat.
fn expect_same_as_ground(tab: BrowserTab, picture: Picture, side: F64, ground: Ground) {
  var compared = List<Text>()
  for i in 0..30_000 {
    (x, y) = (i * 1483 % picture.width, i * 907 % (picture.height - 1))
    place = (point(F64(x), F64(y)) / F64(picture.width) - point(0.5, 0.5)) * side
    color = picture.color_at(x, y)
    is_flat =
      List.filled_by(81, k => picture.color_at(x + k % 9 - 4, y + k / 9 - 4)).all(it => it == color)
    if not is_flat or not is_on_stage(place) or compared.count(it => it == hex(color)) >= 12 {
      continue
    }

    expect difference(pixel_on(tab, "#cloth", place), color) <= 8
    compared.push(hex(color))
  }

  expect compared.size >= 48 and compared.has(ground.color)
  expect ground.dyes().all(dye => compared.has(dye))
}

// The picture is two tiles each way. So if each half is like the other, then where two copies meet
// is like the middle of one, which was painted in one piece.
fn expect_to_join_up(picture: Picture) {
  half = picture.width / 2
  for along in 0..picture.width {
    for across in -3..3 {
      for (x, y) in [(along, across), (across, along)] {
        color = picture.color_at(x, y)
        expect color.a == 255 and difference(color, picture.color_at(x + half, y + half)) <= 8
      }
    }
  }
}

fn printed(motif: Motif, print: Print, place: Point) -> Point {
  on_block = (place - motif.middle) / (motif.radius + 12.0)
  print.at + print.right * on_block.x + print.down * on_block.y
}

fn is_on_stage(place: Point) -> Bool { place.x.abs() < 485.0 and place.y.abs() < 395.0 }
