// Loops that are closed by letting go in the red ring.
import math { tau }
import ./helpers {
  closed_track, draw, expect_same_track, loop_from, pixel_circle, replayed, through,
}
import ./motif { Motif }
import ./outing { Outing }
import ./plane { Point, angle_between, distance, point, polar }
import ./sweeps { net_sweeps }
import ./track { Track }

fn track_from(path: [Point]) -> Track { closed_track(loop_from(path)) }

fn gap_in_ribbon(track: Track) -> F64 { distance(track.steps[0].front(), track.end().front()) }

// The share of a clockwise turn that the frame makes in each step.
fn turns_of(track: Track) -> List<F64> {
  ways = track.steps.map(step => step.heading.unit())
  List.filled_by(ways.size - 1, i => angle_between(ways[i], ways[i + 1]) / tau)
}

fn turns_in_all(track: Track) -> F64 { turns_of(track).map(turn => turn.abs()).sum() }

// Whether any of the ground that's 90 from the middle of her loop is left bare.
fn has_wedge(track: Track, middle: Point) -> Bool {
  ring = List.filled_by(180, i => middle + polar(90.0, tau * (F64(i) + 0.3) / 180.0))
  ring.any(place => net_sweeps(track, place, 130.0) == 0)
}

test "a full circle that's let go at its start joins the ends of his ribbon" {
  circle = pixel_circle(each(8.0, 10.0, 12.0, 16.0, 20.0, 23.0), way: each(1.0, -1.0))
  expect gap_in_ribbon(track_from(circle)) <= 5.0
}

test "a circle that goes three moves past its start has no wedge, and she doesn't turn back" {
  track = track_from(pixel_circle(20.0, moves: 27, way: each(1.0, -1.0)))
  expect not has_wedge(track, point(-20.0, 0.0))
  expect turns_in_all(track) < 1.25
}

type Radius = Int where 8 <= it <= 19
type Moves = Int where 22 <= it <= 50

// Its radius changes by `drift` in each turn, and its middle is the origin.
fn spiral(radius: F64, drift: F64, moves: Int, from: F64, way: F64) -> List<Point> {
  List.filled_by(moves + 1, i => {
    turns = F64(i) / 24.0
    polar(radius + drift * turns, from + way * tau * turns).map(part => part.round())
  })
}

test "wherever in the ring a rough circle is let go, it has no wedge, and she doesn't turn back" (
  radius: Radius,
  moves: Moves,
  drift: i8,
  from: u8,
) {
  for way in [1.0, -1.0] {
    path = spiral(F64(radius), F64(drift) / 32.0, moves, F64(from), way)
    if distance(path[0], path[moves]) > 24.0 { continue }
    track = loop_from(path)?.track else continue
    expect not has_wedge(track, point(0.0, 0.0))
    if moves >= 26 { expect turns_in_all(track) < F64(moves) / 24.0 + 0.2 }
  }
}

// Whether his two ends meet, or he has come back over ribbon that he had left well behind. That has
// to be near its beginning, or a whole turn later.
fn is_joined(track: Track) -> Bool {
  (his, turns) = (track.steps.map(step => step.front()), turns_of(track))
  for i, place in his {
    var turned = 0.0, has_left = false
    for later in i + 1..his.size {
      turned += turns[later - 1]
      gap = distance(place, his[later])
      if gap > 100.0 { has_left = true }
      counts = turned.abs() > 0.5 or distance(place, his[0]) <= 130.0
      if has_left and gap <= 5.0 and counts { return true }
    }
  }

  gap_in_ribbon(track) <= 5.0
}

type Corners = List<(i8, i8)> where it.size <= 8

test "any scribble that's closed by letting go in the ring has its ribbon joined" (
  corners: Corners,
  end: (u8, u8),
) {
  scribble = corners.map(((x, y)) => point(F64(x / 4), F64(y / 4)))
  path = [point(0.0, 0.0)] + scribble + [polar(F64(end.0 % 24), F64(end.1))]
  if loop_from(path) is some(finished) { expect is_joined(finished.track) }
}

test "a spiral that has overlapped his ribbon, but not her dots, doesn't turn back" {
  track = track_from(spiral(12.0, 12.0, 28, 0.0, each(1.0, -1.0)))
  expect not has_wedge(track, point(0.0, 0.0))
  expect turns_in_all(track) < 1.25
}

test "a line that crosses itself in the ring is joined by going on round, and not by unwinding" {
  track = track_from(through([(0, 0), (34, 0), (34, 28), (14, 28), (14, -12)]))
  expect is_joined(track) and not has_wedge(track, point(24.0, 14.0))
}

test "a line that crosses itself and is let go elsewhere keeps its loose ends" {
  track = track_from(through([(0, 0), (200, 0), (200, 100), (100, 100), (100, -60)]))
  expect track.steps.size == 406
  expect distance(track.steps[0].front(), point(130.0, 0.0)) < 0.01
  expect distance(track.end().front(), point(100.0, -187.92)) < 0.01
}

test "her loop is filled in, though she stopped well clear of her dots" {
  motif = Motif(track_from(spiral(9.0, 17.0, 27, 0.0, 1.0)))
  expect motif.hers[..30].all(place => distance(place, motif.track.end().rear) > 13.0)
  expect motif.her_loop() == motif.hers
}

// On so coarse a grid there are many exact hairpins and ties, which rounding could decide.
test "a replay makes the same seam, wherever the tandem came from" (
  corners: Corners,
  parked: (i8, i8),
) {
  home = point(33.3, -70.1)
  path = [home] + corners.map(((x, y)) => home + point(F64(x % 3), F64(y % 2)) * 14.0)
  var outing = Outing()
  _ = draw(edit outing, [point(F64(parked.0), F64(parked.1))])
  finished = draw(edit outing, path) else return
  expect_same_track(replayed(finished.sketch()), finished.track, within: 1e-3)
}

test "a short straight drag only calls her over" {
  var outing = Outing()
  expect draw(edit outing, through([(0, 0), (20, 0)])) is none
  expect outing.activity is :strolling(_)
  expect distance(outing.tandem().rear, point(20.0, 0.0)) < 3.1
}

test "a circle of radius 4 is a click, even five times round" {
  var outing = Outing()
  expect draw(edit outing, pixel_circle(4.0, moves: 5 * 24)) is none
  expect outing.activity is :strolling(_)
}

test "a click makes no cloth, though it meets itself or goes on until the dye runs out" {
  scribble = [point(0.0, 0.0)] + spiral(11.0, 0.0, 24 * each(3, 100), 0.0, 1.0)
  expect loop_from(scribble) is none
}

// These are measured on the pointer itself, even where its last moves are taken for a tremor.
test "on any screen, a line that's let go near enough to its start closes, unless it's a click" (
  corners: Corners,
  end: (i8, i8),
) {
  for (pixel, size) in [(1.0, 10), (1.0, 16), (1.0, 30), (1.0 / 0.6, 12), (1.0 / 0.6, 24)] {
    path = (corners + [end]).map(((x, y)) => point(F64(Int(x) % size), F64(Int(y) % size)))
    furthest = path.map(place => place.length()).max() else panic("it has an end")
    let_go_at = path[path.size - 1].length()
    var outing = Outing()
    finished = draw(edit outing, [point(0.0, 0.0)] + path, pixel: pixel)
    if furthest <= 12.0 {
      expect finished is none
    } else if let_go_at <= furthest / 2.0 or let_go_at <= 24.0 < furthest {
      expect finished is some(closed) and is_joined(closed.track)
    } else if corners.size <= 1 and furthest <= 16.0 {
      // It's too short to have met itself.
      expect finished is none
    }
  }
}

test "a line that stays in the ring has to go past 12 units, and then come half way back" {
  expect loop_from(through([(0, 0), (12, 0), (0, 0)])) is none
  expect loop_from(through([(0, 0), (11, 0), (13, 0), (0, 0)])) is not none
  expect loop_from(through([(0, 0), (20, 0), (12, 0), (10, 0)])) is not none
  expect loop_from(through([(0, 0), (20, 0), (9, 0), (11, 0)])) is none
}
