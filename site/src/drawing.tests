import ./helpers { expect_same_track, plain, replayed }
import ./plane { point, polar }
import ./ride { most_steps }

fn drawn(places: [(Int, Int)]) -> Drawing {
  var drawing = Drawing(Track(Tandem()), point(0.0, 0.0))
  for (x, y) in places { drawing.move_to(point(F64(x), F64(y))) }
  drawing
}

test "coming back to the start closes both tracks" {
  drawing = drawn([(200, 0), (200, 200), (0, 200), (5, 20)])
  steps = drawing.ride.course().steps
  expect drawing.stage == :closed
  expect distance(steps[0].rear, point(0.0, 0.0)) < 1e-9
  expect distance(steps[0].rear, steps[steps.size - 1].rear) <= 3.0
  expect distance(steps[0].front(), steps[steps.size - 1].front()) <= 3.0
}

test "a quick pointer that skips over the start still closes the loop" {
  expect drawn([(200, 0), (200, 200), (10, 200), (10, -150)]).stage == :closed
}

test "dithering at the start isn't a loop" {
  var drawing = drawn([(10, 0), (2, 5), (30, 0)])
  drawing.release()
  expect drawing.stage == :waiting
}

test "a small loop that's let go back in the red ring closes" {
  var drawing = drawn([(40, 0), (30, 30), (0, 15)])
  drawing.release()
  expect drawing.stage == :closed
}

test "a line that crosses itself closes when it's let go, and not before" {
  var drawing = drawn([(300, 0), (300, 100), (200, 100), (200, -100)])
  expect drawing.stage == :held
  drawing.release()
  expect drawing.stage == :closed
}

test "an open line waits, and can be picked up only where it ends" {
  var drawing = drawn([(200, 0), (200, 200)])
  drawing.release()
  drawing.move_to(point(0.0, 0.0))
  expect drawing.stage == :waiting
  expect not drawing.pick_up(point(100.0, 200.0))
  expect drawing.pick_up(point(200.0, 170.0))
  drawing.move_to(point(200.0, 175.0))
  expect drawing.last_seen == point(200.0, 200.0)
  drawing.move_to(point(0.0, 0.0))
  expect drawing.stage == :closed
}

test "she can be picked up by her handbag" {
  var drawing = drawn([(200, 0)])
  drawing.release()
  expect drawing.pick_up(point(266.0, 0.0))
}

test "an endless scribble closes when the dye runs out" {
  var drawing = drawn([])
  for i in 0..2000 { drawing.move_to(polar(300.0, F64(i) * 0.1)) }
  expect drawing.stage == :closed
  expect most_steps <= drawing.ride.course_size() < most_steps + 20
}

// Each move may end with letting go and picking her up again.
fn drawn_from_elsewhere(moves: [(i8, i8, Bool)]) -> Drawing {
  elsewhere = drawn([(-90, 70)]).ride.plan.end()
  var drawing = Drawing(Track(elsewhere), point(300.0, 0.0))
  drawing.move_to(point(250.0, 0.0))
  for (x, y, lets_go) in moves {
    drawing.move_to(point(F64(x), F64(y)))
    if lets_go {
      drawing.release()
      _ = drawing.pick_up(drawing.last_seen)
    }
  }

  drawing.release()
  drawing
}

test "a replay rides the same tracks, wherever the tandem was" (moves: List<(i8, i8, Bool)>) {
  drawing = drawn_from_elsewhere(moves)
  expect replay(drawing.sketch)?.stage == drawing.stage
  expect_same_track(replayed(drawing.sketch), drawing.ride.course(), within: 1e-3)
}

test "rounding decides neither a near miss nor the way round a hairpin" {
  near_miss: List<(i8, i8, Bool)> = [(41, 16, true), (-18, -122, true), (7, 78, false)]
  hairpin: List<(i8, i8, Bool)> = [(0, 0, false), (100, 0, false), (-100, 0, false)]
  moves = each(near_miss, hairpin)
  drawing = drawn_from_elsewhere(moves)
  expect replay(drawing.sketch)?.stage == drawing.stage
  expect_same_track(replayed(drawing.sketch), drawing.ride.course(), within: 1e-3)
}

test "a cloth that the first release saved is still ridden as it was then" {
  strokes: List<List<Point>> = [
    [point(0.0, 0.0), point(60.0, 1.0), point(120.0, 1.0), point(200.0, 30.0), point(230.0, 110.0)],
    [point(180.0, 190.0), point(40.0, 220.0), point(20.0, -60.0)],
  ]

  steps = replayed(plain(strokes)).steps
  expect steps.size == 503
  his = [
    (129.98, 2.17), (296.27, 68.99), (186.07, 233.04), (11.22, 231.91), (-5.33, 90.68),
    (18.35, -83.11),
  ]
  for i, (x, y) in his { expect distance(steps[90 * i].front(), point(x, y)) < 0.01 }
}

expect replay(plain([])) is none
