import math { pi }
import ./plane { distance }

test "going straight, both wheels move by the same amount" {
  tandem = Tandem().rolled(Direction.east(), 5.0)
  expect tandem.rear == point(-55.0, 0.0) and tandem.front() == point(75.0, 0.0)
}

test "a tiny quarter turn at the back swings the front a whole length aside" {
  tandem = Tandem().rolled(Direction.east().turned(pi / 2.0), 1.0)
  expect distance(tandem.rear, point(-64.0, 1.0)) < 1e-9
  expect distance(tandem.front(), point(-64.0, 131.0)) < 1e-9
}

test "while she turns on the spot, his wheel is square to the frame" {
  tandem = Tandem().rolled(Direction.east().turned(0.02), 0.0)
  expect tandem.rear == Tandem().rear
  expect tandem.front_wheel.angle().is_near(pi / 2.0 + 0.01, 1e-9)
}
