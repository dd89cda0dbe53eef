import test_tabs { BrowserTab, open_blank_tab, wait }
import ./colors { red }
import ./flower { Flower, Times }
import ./helpers { choose, color_on, drag_through, draw_dash, move_to, open_page, through }
import ./outing { Outing }
import ./plane { Point, point }
import ./sketch { Sketch }

const laptop = Viewport { width: 980.0, height: 800.0 }
const phone = Viewport { width: 390.0, height: 576.0 }

const frame_seconds = 0.05

fn let_go_after(path: [Point], times: Times) -> Outing {
  var outing = Outing()
  outing.times = times
  _ = outing.press(path[0])
  for place in path { outing.move_to(place) }
  _ = outing.pass(60.0)
  outing.release()
  outing
}

fn is_in_sight(place: Point, viewport: Viewport, camera: Camera) -> Bool {
  seen = Viewport { ..viewport, distance: camera.distance }.screen_at(place)
  0.0 <= seen.x <= viewport.width and 0.0 <= seen.y <= viewport.height
}

// Passes a frame as the page does. She only moves while both wheels are in sight.
fn pass_frame(edit outing: Outing, edit camera: Camera, viewport: Viewport) {
  before = outing.tandem()
  was_riding = outing.activity.is_riding_flower()
  if camera.shows_all(outing.activity, viewport) { _ = outing.pass(frame_seconds) }
  camera.follow(outing.activity, viewport, frame_seconds, false)
  if was_riding and outing.tandem() != before {
    for wheel in [outing.tandem().rear, outing.tandem().front()] {
      expect is_in_sight(wheel, viewport, camera)
    }
  }
}

type Count = Int where 2 <= it <= 12

test "she's in sight all the way round, within five seconds, and then the view is as usual" (
  from: (i8, i8),
  to: (i8, i8),
  times: Count,
  retry: (Count, u8),
  is_phone: Bool,
) {
  viewport = if is_phone { phone } else { laptop }
  path = [from, to].map(((x, y)) => point(F64(x), F64(y)) * 2.5)
  var outing = let_go_after(path, times), camera = Camera(), seconds = 0.0
  if not outing.activity.has_closed() { return }

  // Another count is chosen at any moment, while she rides or while it floods or settles.
  motion = Sketch { strokes: [path], has_seam: false, flower: Flower { times, let_go_at: path[1] } }
  for _ in 0..retry.1 / 2 { pass_frame(edit outing, edit camera, viewport) }
  _ = outing.choose(retry.0, motion)
  if not outing.activity.has_closed() { return }

  steps = outing.ride().course().steps
  while outing.activity.has_closed() {
    pass_frame(edit outing, edit camera, viewport)
    seconds += frame_seconds
  }

  expect seconds <= 5.0
  for step in steps {
    expect is_in_sight(step.rear, viewport, camera) and is_in_sight(step.front(), viewport, camera)
  }

  while outing.activity.phase() is not :repeating(_) {
    pass_frame(edit outing, edit camera, viewport)
  }

  expect camera.distance == 1.0
}

// The camera's distance in each frame, until the cloth is laid.
fn distances_for(path: [(Int, Int)], times: Times, viewport: Viewport) -> List<F64> {
  var outing = let_go_after(through(path), times), camera = Camera(), distances: List<F64> = [1.0]
  while outing.activity.has_closed() or outing.activity.phase() is not :repeating(_) {
    pass_frame(edit outing, edit camera, viewport)
    distances.push(camera.distance)
  }

  distances
}

test "the view draws back smoothly, and no further than it has to" {
  distances = distances_for([(0, 0), (200, 0)], 12, laptop)
  for i in 1..distances.size { expect (distances[i] - distances[i - 1]).abs() < 0.3 }

  // His wheel gets 811 from the middle, where the stage reaches 400.
  expect 2.03 < (distances.max() else 0.0) < 2.5
}

test "the view stays as it is for a flower that just fits" {
  expect distances_for([(0, 0), (250, 0)], 4, laptop).all(distance => distance == 1.0)
  expect distances_for([(0, 0), (280, 0)], 4, laptop).any(distance => distance > 1.0)
}

test "she still finishes on a stage that has no width" {
  var outing = let_go_after(through([(0, 0), (100, 0)]), 4), camera = Camera()
  viewport = Viewport { width: 0.0, height: 800.0 }
  camera.follow(outing.activity, viewport, 1.0, false)
  expect camera.shows_all(outing.activity, viewport)
}

// Where the far side of twelve drags of 200 is, once the view has drawn back.
const far_side = point(40.0, 303.0)

test "the page shows all of a twelve-sided flower, and then a unit is a pixel again"
    with test_tabs {
  set_time_limit(2m)
  tab = open_page()
  choose(tab, 12)
  draw_dash(tab, length: 200)
  wait(4500ms)
  expect color_on(tab, "#riders", far_side) != "clear"
  for x in -480..490 by 20 {
    expect color_on(tab, "#riders", point(F64(x), 345.0)) == "clear"
  }

  // She stops about 19 short of a hovering pointer, and her reflector is 23 behind her wheel.
  wait(4s)
  move_to(tab, point(100.0, -300.0))
  move_to(tab, point(317.0, -300.0))
  wait(1s)
  expect color_on(tab, "#riders", point(275.0, -300.0)) == red
}

test "a press brings the view back at once" with test_tabs {
  set_time_limit(2m)
  tab = open_page()
  choose(tab, 12)
  draw_dash(tab, length: 200)
  wait(1s)
  choose(tab, 1)
  drag_through(tab, [point(-300.0, -200.0)])
  wait(100ms)
  expect color_on(tab, "#riders", point(-324.0, -200.0)) == red
}

test "under reduced motion the view draws back at once" with test_tabs {
  set_time_limit(2m)
  is_reduced = each(true, false)
  tab = open_blank_tab()
  tab.set_reduced_motion(is_reduced)
  tab.visit("/")
  tab.set_frame_rate(10)
  choose(tab, 12)
  drag_through(tab, [point(0.0, 0.0), point(200.0, 0.0)])
  wait(1s)
  expect color_on(tab, "#riders", point(200.0, 0.0)) != "clear"
  tab.pointer_up()
  wait(100ms)
  expect (color_on(tab, "#riders", point(200.0, 0.0)) == "clear") == is_reduced
}
