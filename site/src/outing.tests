import ./plane { distance, point }

fn with_square_drawn() -> Outing {
  var outing = Outing()
  _ = outing.press(point(0.0, 0.0))
  for (x, y) in [(200.0, 0.0), (200.0, 200.0), (0.0, 200.0), (0.0, 0.0)] {
    outing.move_to(point(x, y))
  }

  outing
}

fn loops_within(edit outing: Outing, frames: Int, seconds_each: F64 = 0.1) -> List<Loop> {
  var loops = List<Loop>()
  for _ in 0..frames {
    if outing.pass(seconds_each) is some(finished) { loops.push(finished) }
  }

  loops
}

test "a loop is finished once, and is the same at any frame rate" {
  var slow = with_square_drawn(), fast = with_square_drawn()
  loops = loops_within(edit slow, 20)
  expect loops.size == 1 and loops == loops_within(edit fast, 480, seconds_each: 1.0 / 240.0)
}

test "pressing again before she has caught up doesn't lose the loop" {
  var patient = with_square_drawn(), hasty = with_square_drawn()
  expect hasty.press(point(-300.0, 0.0)) == loops_within(edit patient, 20)[0]
  expect loops_within(edit hasty, 20).is_empty()
}

test "a pointer that isn't pressed leads her about, and dyes nothing" {
  var outing = Outing()
  for _ in 0..30 {
    for (x, y) in [(200.0, 0.0), (200.0, 200.0), (0.0, 0.0)] { outing.move_to(point(x, y)) }
    expect loops_within(edit outing, 5).is_empty()
  }

  expect distance(outing.tandem().rear, point(0.0, 0.0)) < 21.0
  expect outing.ride().plan.steps.size == 241
}

test "a click calls her over, and she then follows the pointer again" {
  var outing = Outing()
  _ = outing.press(point(100.0, 100.0))
  outing.release()
  _ = loops_within(edit outing, 10)
  expect outing.activity is :strolling(_)
  expect distance(outing.tandem().rear, point(100.0, 100.0)) < 1e-9
}

test "each lesson ends in a loop whose two tracks both close" (lesson: Lesson) {
  var outing = Outing()
  _ = outing.teach(lesson, each(0..3))
  outing.move_to(point(300.0, 300.0))
  [finished] = loops_within(edit outing, 100) else panic("there should be one loop")
  (first, last) = (finished.track.steps[0], finished.track.end())
  expect distance(first.rear, last.rear) <= 3.0 and distance(first.front(), last.front()) <= 3.0
}

test "neither a lesson nor rubbing out loses a loop that has closed" {
  var taught = with_square_drawn(), rubbed = with_square_drawn()
  expect taught.teach(:fans, 0) is not none and rubbed.rub_out() is not none
  expect rubbed.rub_out() is none
}
