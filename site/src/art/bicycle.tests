import math { pi }
import ../plane { Direction, distance, point }
import ./grandmother { seated_grandmother }

test "the front wheel is drawn where it is, pointing the way that it rolled" {
  tandem = Tandem().rolled(Direction.east().turned(pi / 2.0), 0.0)
  [frame, fork] = bicycle(tandem) else panic("there should be two figures")
  expect frame.at == point(-65.0, 0.0) and frame.angle.is_near(pi / 2.0, 1e-9)
  expect distance(fork.at, point(-65.0, 130.0)) < 1e-9 and fork.angle.is_near(0.75 * pi, 1e-9)
}

test "however hard the turn, Grandmother sits the same on the frame" (turn: i8) {
  tandem = Tandem().rolled(Direction.east().turned(F64(turn) / 40.0), 1.0)
  frame = bicycle(tandem)[0]
  at_rest = seated_grandmother(Tandem())
  expect seated_grandmother(tandem) == Figure { ..at_rest, at: frame.at, angle: frame.angle }
}
