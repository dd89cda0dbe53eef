import math { pi }
import ./helpers {
  closed_track, draw, expect_same_track, expect_to_visit, loop_from, pixel_circle, replayed,
  through, zigzag,
}
import ./loops { Loop }
import ./outing { Outing }
import ./plane { angle_between, distance, polar }
import ./sweeps { net_sweeps }
import ./track { Track }

fn flower_from(path: [Point], times: Times) -> Track { closed_track(loop_from(path, times: times)) }

fn straight_drag(length: Int, pixels_a_move: Int) -> List<Point> {
  through(List.filled_by(length / pixels_a_move + 1, i => (i * pixels_a_move, 0)))
}

// How far the frame turns clockwise while her wheel is by a place.
fn swing_at(track: Track, place: Point) -> F64 {
  List
    .filled_by(track.steps.size - 1, i => {
      (from, to) = (track.steps[i], track.steps[i + 1])
      is_there = distance(from.rear, place) < 0.01 and distance(to.rear, place) < 0.01
      if is_there { angle_between(from.heading.unit(), to.heading.unit()) } else { 0.0 }
    })
    .sum()
}

test "a straight drag at 4 has four equal sides, with a quarter circle at each corner" {
  track = flower_from(straight_drag(100, each(1, 2, 10, 100)), 4)
  corners = [(100, 0), (100, 100), (0, 100), (0, 0)]
  expect_to_visit(track, corners)
  for corner in through(corners) {
    expect swing_at(track, corner).is_near(pi / 2.0, 1e-6)

    // The flood fans out from the last corner as it does from the others.
    outward = (corner - point(50.0, 50.0)) * 1.3
    for i in 1..30 {
      expect net_sweeps(track, corner + outward.rotate(polar(1.0, pi / 4.0 + 0.05 * F64(i))), 130.0)
        == 1
    }
  }
}

test "five half circles bulge outward or inward, as the first was drawn" {
  up = each(1.0, -1.0)
  half = List.filled_by(25, i => point(40.0, 0.0) - polar(40.0, up * pi * F64(i) / 24.0))
  track = flower_from(half.map(place => place.map(part => part.round())), 5)
  expect_to_visit(track, [(80, 0), (105, 76), (40, 123), (-25, 76), (0, 0)])
  for petal in 0..5 {
    tip = point(40.0, 55.0) + polar(55.0 + 40.0 * up, tau * F64(petal) / 5.0 - pi / 2.0)
    expect track.steps.any(step => distance(step.rear, tip) <= 5.0)
  }

  // Either way, the shorter swing is three tenths of a turn counterclockwise.
  expect (swing_at(track, point(0.0, 0.0)) / tau).is_near(-0.3, 0.07)
}

test "a circle doesn't close until it's let go, and is then ridden six times through its start" {
  var outing = Outing()
  outing.times = 6
  _ = outing.press(point(0.0, 0.0))
  for place in pixel_circle(30.0) { outing.move_to(place) }
  expect outing.pass(60.0) is none and not outing.activity.has_closed()

  outing.release()
  expect outing.activity.has_closed()
  far_sides = [(-60, 0), (-30, -52), (30, -52), (60, 0), (30, 52), (-30, 52)]
  expect_to_visit(outing.ride().course(), far_sides.flat_map(far => [far, (0, 0)]))
}

test "a drag of 20 is a motion, and a press that moves 10 only calls her over" {
  expect loop_from(straight_drag(20, 5), times: 8) is not none

  var outing = Outing()
  outing.times = 8
  expect draw(edit outing, straight_drag(10, 5)) is none and outing.activity is :strolling(_)
  expect distance(outing.tandem().rear, point(10.0, 0.0)) < 5.0
}

test "a flick that's too small to steer her is still a motion" {
  var outing = Outing()
  outing.times = 5
  flick = [(0.0, 0.0), (7.2, 0.0), (12.1, 0.0), (7.2, 0.0), (0.0, 0.0)].map(((x, y)) => point(x, y))
  finished = draw(edit outing, flick, pixel: 1.0 / 0.6) else panic("it should close")
  expect_alike(finished.track, 5)
}

test "twelve sides reach right across, though the last of the drag was taken for a tremor" {
  track = flower_from(straight_drag(200, each(1, 2, 4, 25)), 12)
  expect_to_visit(track, [(200, 0), (473, 473), (0, 746), (0, 0)])
}

test "a tremor as it's let go doesn't swing the frame" {
  steady = flower_from(through([(0, 0), (100, 0)]), 4)
  expect_same_track(flower_from(through([(0, 0), (100, 0), (100, 2)]), 4), steady)
}

test "a half turn goes clockwise, whichever way she faces" (x: i8, y: i8) {
  end = point(F64(x), F64(y)) + point(150.0, 0.0)
  for way in [end, -end] {
    expect swing_at(flower_from([point(0.0, 0.0), way], 2), point(0.0, 0.0)).is_near(pi, 1e-6)
  }
}

test "the dye runs out on twelve zigzags, and the same strokes make three whole ones" {
  finished = loop_from(zigzag(), times: 12) else panic("it should close")
  expect finished.track.steps.size == 16_000

  track = replayed(finished.sketch()?.at_count(3))
  expect_to_visit(track, [(0, 300), (-260, 150), (0, 0)])
  expect_alike(track, 3)
}

test "a motion that uses up all the dye ends there, and is replayed the same" {
  var outing = Outing()
  outing.times = 2
  _ = outing.press(point(0.0, 0.0))
  for i in 0..2000 { outing.move_to(polar(300.0, F64(i) * 0.1)) }
  finished = outing.pass(60.0) else panic("it should have closed")
  expect 16_000 <= finished.track.steps.size < 16_020

  expect_same_track(replayed(finished.sketch()), finished.track)
}

// Turning both tracks by one share about their middle lays each step on the one a petal later.
fn expect_alike(track: Track, times: Times) {
  steps = track.steps[1..]
  expect steps.size > 0 and steps.size % times == 0
  middle = point(steps.sum(step => step.rear.x), steps.sum(step => step.rear.y)) / F64(steps.size)
  turn = polar(1.0, tau / F64(times))
  for i, step in track.steps {
    later = steps[(i + steps.size / times - 1) % steps.size]
    expect distance(middle + (step.rear - middle).rotate(turn), later.rear) < 0.001
    expect distance(middle + (step.front() - middle).rotate(turn), later.front()) < 0.001
  }

  expect distance(track.steps[0].front(), track.end().front()) < 0.001
}

type Corners = List<(i8, i8)> where it.size <= 6
type Count = Int where 2 <= it <= 12

// The coarse grid has many exact hairpins and ties, which rounding could decide.
fn paths_from(home: Point, corners: [(i8, i8)]) -> List<List<Point>> {
  [
    [home] + corners.map(((x, y)) => home + point(F64(x), F64(y))),
    [home] + corners.map(((x, y)) => home + point(F64(x % 14), F64(y % 14))),
    [home] + corners.map(((x, y)) => home + point(F64(x % 3), F64(y % 2)) * 13.0),
  ]
}

test "any press but a click makes a flower whose petals are alike, on any screen" (
  corners: Corners,
  times: Count,
  is_phone: Bool,
) {
  for path in paths_from(point(0.0, 0.0), corners) {
    var outing = Outing()
    outing.times = times
    finished = draw(edit outing, path, pixel: if is_phone { 1.0 / 0.6 } else { 1.0 })
    expect (finished is none) == path.all(place => place.length() <= 12.0)
    if finished is some(closed) { expect_alike(closed.track, times) }
  }
}

test "a replay rides the same flower, wherever the tandem came from" (
  corners: Corners,
  times: Count,
  parked: (i8, i8),
) {
  for path in paths_from(point(33.3, -70.1), corners) {
    var outing = Outing()
    _ = draw(edit outing, [point(F64(parked.0), F64(parked.1))])
    outing.times = times
    finished = draw(edit outing, path) else continue
    expect_same_track(replayed(finished.sketch()), finished.track)
  }
}

test "a flower can be watched, and takes at most five seconds" {
  (path, times) = each((straight_drag(20, 5), 2), (straight_drag(100, 5), 4), (zigzag(), 12))
  var outing = Outing(), seconds = 0.0
  outing.times = times
  _ = outing.press(path[0])
  for place in path { outing.move_to(place) }
  outing.release()
  while outing.pass(0.02) is none { seconds += 0.02 }
  expect 1.0 < seconds < 4.5
}

test "the guide is just where she then goes, and a click or a plain line has none" (
  corners: Corners,
  times: Times,
  frames: u8,
) {
  for path in paths_from(point(0.0, 0.0), corners) {
    var outing = Outing()
    outing.times = times
    _ = outing.press(path[0])
    for place in path { outing.move_to(place) }
    _ = outing.pass(F64(frames) / 2000.0)
    (guide, ridden) = (outing.guide(), outing.ride().behind().map(step => step.rear))
    outing.release()
    expect outing.guide().is_empty()
    if times > 1 and outing.pass(60.0) is some(finished) {
      expect ridden + guide == finished.track.steps.map(step => step.rear)
    } else {
      expect guide.is_empty()
    }
  }
}

test "an open line of several strokes is one motion, and is replayed the same" (times: Count) {
  var outing = Outing()
  for stroke in [[(0, 0), (100, 0)], [(100, 0), (100, 60)], [(100, 150)], [(-300, 0), (-295, 0)]] {
    expect draw(edit outing, through(stroke)) is none and outing.activity.is_waiting()
  }

  // The last two were clicks, on the frame and far away, so they're no part of it.
  expect outing.choose(times, none) is none
  finished = outing.pass(60.0) else panic("it should have closed")
  expect_to_visit(finished.track, [(50, 0), (100, 60), (0, 0)])
  expect distance(finished.track.steps[finished.track.steps.size / times].rear, point(100.0, 60.0))
    < 0.5
  expect_alike(finished.track, times)

  expect_same_track(replayed(finished.sketch()), finished.track)
}

test "an open line makes the same flower as if the count had been chosen first" {
  path = straight_drag(200, each(1, 2, 200))
  var outing = Outing()
  _ = draw(edit outing, path)
  expect outing.choose(1, none) is none
  expect outing.activity.is_waiting()
  expect outing.choose(12, none) is none
  expect outing.pass(60.0) == loop_from(path, times: 12)
}

type Tries = List<(Times, Bool)> where it.size <= 5

test "however counts are tried, there's one new cloth, and it ends as if drawn at the last" (
  corners: Corners,
  first: Count,
  tries: Tries,
) {
  path = paths_from(point(0.0, 0.0), [(60, 0)] + corners)[0]
  var outing = Outing(), printed = List<Loop>(), latest: Times = first
  outing.times = first
  _ = outing.press(path[0])
  for place in path { outing.move_to(place) }
  outing.release()
  for (times, is_patient) in tries {
    if outing.pass(if is_patient { 60.0 } else { 0.1 }) is some(it) { printed.push(it) }
    if outing.choose(times, printed.last()?.sketch()) is some(it) { printed.push(it) }
    expect outing.times == times
    if times > 1 { latest = times }
  }

  if outing.pass(60.0) is some(it) { printed.push(it) }
  expect printed[0].source is :drawn(_, _) and printed[1..].all(it => it.source is :retried(_))
  expect_same_track(printed[printed.size - 1].track, flower_from(path, latest))
}

// How long she takes to reach a lesson's start, and then to ride it.
fn lesson_seconds(edit outing: Outing) -> (F64, F64) {
  var to_start = 0.0, riding = 0.0
  _ = outing.teach(:petals, 0)
  while outing.pass(0.02) is none {
    if outing.ride().behind().is_empty() { to_start += 0.02 } else { riding += 0.02 }
  }

  (to_start, riding)
}

test "a lesson that interrupts a long flower is as slow as ever, and soon begins" {
  var fresh = Outing(), busy = Outing()
  busy.times = 6
  _ = busy.press(point(0.0, 0.0))
  for place in zigzag() { busy.move_to(place) }
  busy.release()
  (usual, after_flower) = (lesson_seconds(edit fresh), lesson_seconds(edit busy))
  expect after_flower.0 < usual.0 + 1.0 and after_flower.1.is_near(usual.1, 0.3)
}
