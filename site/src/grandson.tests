import ./plane { Direction, point }

fn after_turning(angle: F64) -> Grandson {
  var grandson = Grandson {}
  grandson.endure(Tandem(), Tandem().rolled(Direction.east().turned(angle), 1.0), 0.1)
  grandson
}

test "a gentle bend leaves him in charge" {
  grandson = after_turning(0.05)
  expect grandson.fluster < 0.2 and grandson.cap is none and grandson.remark() is none
}

test "a swerve to the right leaves him leaning left, with his knees out and his cap flying" {
  grandson = after_turning(1.0)
  expect grandson.fluster > 0.8 and grandson.lean < -0.7 and grandson.cap is not none
  expect grandson.remark() == "I meant to do that."
}

test "given a rest, he recovers" {
  var grandson = after_turning(1.0)
  grandson.endure(Tandem(), Tandem(), 3.0)
  expect grandson.fluster < 0.01 and grandson.cap is none and grandson.remark() is none
}

test "the cap comes down on his head" {
  flight = Flight { from: point(0.0, 0.0), fling: point(1.0, 0.0), progress: 1.0 }
  expect flight.place(point(-40.0, 90.0)) == point(-40.0, 90.0)
}
