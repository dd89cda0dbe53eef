import math { pi }
import ./drawing { replay }
import ./plane { point }

fn motif_of(corners: [(Int, Int)]) -> Motif {
  stroke = corners.map(((x, y)) => point(F64(x), F64(y)))
  Motif((replay([stroke]) else panic("it has a stroke")).ride.course())
}

fn area(edge: [Point]) -> F64 {
  List.filled_by(edge.size, i => edge[i].cross(edge[(i + 1) % edge.size])).sum() / 2.0
}

test "whatever the loop, the flood is as large as a circle whose radius is the wheelbase" {
  // This is Mamikon's theorem. It only holds if the back wheel never skids.
  square = motif_of([(0, 0), (100, 0), (100, 100), (0, 100), (0, 0)])
  triangle = motif_of([(0, 0), (600, 50), (100, 400), (0, 0)])
  for motif in [square, triangle] {
    expect (area(motif.flood_to(1.0)) / (pi * 130.0 * 130.0)).is_near(1.0, 0.001)
    expect (area(motif.flood_to(0.5)) / (pi * 65.0 * 65.0)).is_near(1.0, 0.001)
  }
}

test "a square's motif is centered on the square" {
  motif = motif_of([(100, 0), (200, 0), (200, 200), (0, 200), (0, 0), (100, 0)])
  expect distance(motif.middle, point(100.0, 100.0)) < 3.0

  // He overshoots each corner by nearly a wheelbase, to about 220 along and 100 across.
  expect motif.radius.is_near(242.0, 5.0)
  expect motif.clearing().is_near(100.0, 3.0)
}

test "her loop leaves out the ends that stick out past a crossing" {
  motif = motif_of([(-200, 0), (100, 0), (100, 100), (0, 100), (0, -200)])
  expect area(motif.her_loop()).is_near(100.0 * 100.0, 150.0)
  expect motif.her_loop().all(place => place.x > -13.0 and place.y > -13.0)
}
