// Presses away from her while she waits on an open line.
import ./helpers { closed_track, draw, expect_same_track, loop_from, pixel_circle }
import ./outing { Outing }
import ./plane { point, polar }

// This is 300 from the end of the half circle.
const far_off = point(-240.0, 300.0)

fn with_half_circle_open() -> Outing {
  var outing = Outing()
  expect draw(edit outing, pixel_circle(120.0)[..=12]) is none
  expect outing.activity.is_waiting()
  outing
}

test "a stray click leaves an open line to be finished, and the cloth is the same" {
  var clicked = with_half_circle_open(), untouched = with_half_circle_open()
  expect draw(edit clicked, [far_off, far_off + point(5.0, 0.0)]) is none
  expect clicked.activity.is_waiting() and clicked.activity == untouched.activity

  rest = pixel_circle(120.0)[12..]
  (finished, expected) = (draw(edit clicked, rest), draw(edit untouched, rest))
  expect finished?.sketch() == expected?.sketch()
  expect_same_track(closed_track(finished), closed_track(expected), within: 1e-6)
}

test "a circle that's drawn away from an open line replaces it" {
  var outing = with_half_circle_open()
  circle = pixel_circle(60.0).map(place => far_off + place)
  (finished, expected) = (draw(edit outing, circle), loop_from(circle))
  expect finished?.sketch() == expected?.sketch()
  expect_same_track(closed_track(finished), closed_track(expected), within: 1e-6)
}

type Moves = List<(i8, i8)> where it.size <= 12

test "a press away from her changes nothing if it's a click, and otherwise draws as it always does" (
  moves: Moves,
) {
  for size in [8, 13, 40, 128] {
    path =
      [far_off] + moves.map(((x, y)) => far_off + point(F64(Int(x) % size), F64(Int(y) % size)))
    var outing = with_half_circle_open(), fresh = Outing()
    (finished, expected) = (draw(edit outing, path + [far_off]), draw(edit fresh, path + [far_off]))
    if path.all(place => distance(far_off, place) <= 12.0) {
      expect finished is none and outing.activity == with_half_circle_open().activity
    } else {
      expect finished?.sketch() == expected?.sketch()
      expect_same_track(closed_track(finished), closed_track(expected), within: 1e-6)
    }
  }
}

test "a line that's given up during a click doesn't come back, and no other begins" {
  var outing = with_half_circle_open()
  _ = outing.press(far_off)
  _ = if each(true, false) { outing.rub_out() } else { outing.teach(:fans, 0) }
  outing.move_to(far_off + polar(100.0, 1.0))
  outing.release()
  expect outing.activity.drawing() is none
}
