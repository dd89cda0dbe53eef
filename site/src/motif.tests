import math { pi }
import ./drawing { replay }
import ./helpers { plain, replayed, through }
import ./plane { angle_between, point, polar }
import ./sweeps { Shape, net_sweeps, track_of }

fn motif_of(corners: [(Int, Int)]) -> Motif { Motif(replayed(plain([through(corners)]))) }

fn area(edge: [Point]) -> F64 {
  List.filled_by(edge.size, i => edge[i].cross(edge[(i + 1) % edge.size])).sum() / 2.0
}

test "whatever the loop, the flood is as large as a circle whose radius is the wheelbase" {
  // This is Mamikon's theorem. It only holds if the back wheel never skids.
  square = motif_of([(0, 0), (100, 0), (100, 100), (0, 100), (0, 0)])
  triangle = motif_of([(0, 0), (600, 50), (100, 400), (0, 0)])
  for motif in [square, triangle] {
    expect (area(motif.flood_to(1.0)) / (pi * 130.0 * 130.0)).is_near(1.0, 0.001)
    expect (area(motif.flood_to(0.5)) / (pi * 65.0 * 65.0)).is_near(1.0, 0.001)
  }
}

test "the flood has one such circle for each time that the frame goes round" (shape: Shape) {
  motif = Motif(track_of(shape.stroke()))
  expect (area(motif.flood_to(1.0)) / (pi * 130.0 * 130.0)).is_near(shape.turns, 0.001)
}

type Scribble = List<(i8, i8)> where 1 <= it.size <= 10

fn scribbled(scribble: Scribble, comes_home: Bool) -> Motif {
  stroke = scribble.map(((x, y)) => point(F64(x), F64(y)) * 2.0)
  Motif(track_of(if comes_home { stroke + [stroke[0]] } else { stroke }))
}

test "any scribble's flood is as large as its turning makes it" (
  scribble: Scribble,
  comes_home: Bool,
) {
  motif = scribbled(scribble, comes_home)
  headings = motif.track.steps.map(step => step.heading.unit())
  turns = List.filled_by(headings.size - 1, i => angle_between(headings[i], headings[i + 1]))

  // His track is made of chords, each of which cuts a sliver off its arc.
  slivers = 1e-6 + 0.0002 * turns.map(turn => turn.abs()).sum()
  expect (area(motif.flood_to(1.0)) / (130.0 * 130.0 / 2.0)).is_near(turns.sum(), slivers)
}

// A canvas fills the places where this isn't 0.
fn winding_number(edge: [Point], place: Point) -> Int {
  turns = List.filled_by(
    edge.size,
    i => angle_between(edge[i] - place, edge[(i + 1) % edge.size] - place),
  )
  (turns.sum() / (2.0 * pi)).round().to_int_clamped()
}

test "any scribble's flood covers just what the frame swept over" (
  scribble: Scribble,
  comes_home: Bool,
) {
  motif = scribbled(scribble, comes_home)
  for share in [0.5, 1.0] {
    edge = motif.flood_to(share)
    for i in 0..motif.hers.size by 1 + motif.hers.size / 20 {
      place = motif.hers[i].mix(motif.his[i], 0.5) + polar(50.0, F64(i) + 0.3)
      if edge.any(it => distance(it, place) < 3.0) { continue }
      expect winding_number(edge, place) == net_sweeps(motif.track, place, 130.0 * share)
    }
  }
}

test "no scribble is cut off by its block, or lost in it" (scribble: Scribble, comes_home: Bool) {
  motif = scribbled(scribble, comes_home)
  reaches = (motif.hers + motif.his).map(place => distance(motif.middle, place))
  expect reaches.all(reach => reach <= motif.radius + 1e-9)
  expect reaches.any(reach => reach > motif.radius - 1e-9)
}

test "a square's motif is centered on the square" {
  motif = motif_of([(100, 0), (200, 0), (200, 200), (0, 200), (0, 0), (100, 0)])
  expect distance(motif.middle, point(100.0, 100.0)) < 3.0

  // He overshoots each corner by nearly a wheelbase, to about 220 along and 100 across.
  expect motif.radius.is_near(242.0, 5.0)
  expect motif.clearing().is_near(100.0, 3.0)
}

test "her loop leaves out the ends that stick out past a crossing" {
  motif = motif_of([(-200, 0), (100, 0), (100, 100), (0, 100), (0, -200)])
  expect area(motif.her_loop()).is_near(100.0 * 100.0, 150.0)
  expect motif.her_loop().all(place => place.x > -13.0 and place.y > -13.0)
}

test "her loop is found when it was closed by letting go just short of her dots" {
  motif = motif_of([(-200, 0), (150, 0), (150, 105), (7, 100), (7, 7)])
  expect area(motif.her_loop()).is_near(143.0 * 102.5, 300.0)
}

test "whenever letting go closes a line, her loop is the ground that it goes round" (
  x: u8,
  depth: u8,
  slant: i8,
) {
  (left, bottom) = (F64(x) / 7.0, 100.0 + F64(depth) / 7.0)
  corners: List<Point> = [point(150.0, 0.0), point(150.0, bottom), point(left, bottom)]
  for short_by in -3..=9 {
    end = point(left + F64(slant) / 2.0, F64(short_by))
    drawing = replay(plain([[point(-200.0, 0.0)] + corners + [end]])) else panic("it has a stroke")
    if short_by < 0 { expect drawing.stage == :closed }
    filled = area(Motif(drawing.ride.course()).her_loop())
    if drawing.stage == :closed { expect (filled / area(corners + [end])).is_near(1.0, 0.1) }
  }
}
