import ./helpers { expect_same_track, flower_of, replayed }
import ./plane { distance, distance_to_segment, point, polar }

fn with_square_drawn() -> Outing {
  var outing = Outing()
  _ = outing.press(point(0.0, 0.0))
  for (x, y) in [(200.0, 0.0), (200.0, 200.0), (0.0, 200.0), (0.0, 0.0)] {
    outing.move_to(point(x, y))
  }

  outing
}

fn waiting_at_origin() -> Outing {
  var outing = Outing()
  _ = outing.press(point(-400.0, 0.0))
  outing.move_to(point(0.0, 0.0))
  outing.release()
  outing
}

fn loops_within(edit outing: Outing, frames: Int, seconds_each: F64 = 0.1) -> List<Loop> {
  var loops = List<Loop>()
  for _ in 0..frames {
    if outing.pass(seconds_each) is some(finished) { loops.push(finished) }
  }

  loops
}

test "a loop is finished once, and is the same at any frame rate" {
  var slow = with_square_drawn(), fast = with_square_drawn()
  loops = loops_within(edit slow, 20)
  expect loops.size == 1 and loops == loops_within(edit fast, 480, seconds_each: 1.0 / 240.0)
}

test "pressing again before she has caught up doesn't lose the loop" {
  var patient = with_square_drawn(), hasty = with_square_drawn()
  expect hasty.press(point(-300.0, 0.0)) == loops_within(edit patient, 20)[0]
  expect loops_within(edit hasty, 20).is_empty()
}

test "a pointer that isn't pressed leads her about, and dyes nothing" {
  var outing = Outing()
  for _ in 0..30 {
    for (x, y) in [(200.0, 0.0), (200.0, 200.0), (0.0, 0.0)] { outing.move_to(point(x, y)) }
    expect loops_within(edit outing, 5).is_empty()
  }

  expect distance(outing.tandem().rear, point(0.0, 0.0)) < 21.0
  expect outing.ride().plan.steps.size == 241
}

test "a click calls her over, and she then follows the pointer again" {
  var outing = Outing()
  _ = outing.press(point(100.0, 100.0))
  outing.release()
  _ = loops_within(edit outing, 10)
  expect outing.activity is :strolling(_)
  expect distance(outing.tandem().rear, point(100.0, 100.0)) < 1e-9
}

test "a line of any size that leaves the red ring, and is let go back in it, becomes a cloth" (
  corners: List<(i8, i8)>,
  last_angle: u8,
) {
  path = corners.map(((x, y)) => point(F64(x), F64(y)) / 2.0)
  var outing = Outing()
  _ = outing.press(point(0.0, 0.0))
  for place in path + [polar(15.0, F64(last_angle))] { outing.move_to(place) }
  outing.release()

  // The ring's radius is 24, and a tremor may cross its edge unseen.
  loops = loops_within(edit outing, 20)
  if path.any(place => place.length() > 29.0) { expect loops.size == 1 }
  for finished in loops {
    expect_same_track(replayed(finished.sketch()), finished.track, within: 1e-3)
  }
}

test "each lesson ends in a loop whose two tracks both close" (lesson: Lesson) {
  var outing = Outing()
  _ = outing.teach(lesson, each(0..3))
  outing.move_to(point(300.0, 300.0))
  [finished] = loops_within(edit outing, 100) else panic("there should be one loop")
  (first, last) = (finished.track.steps[0], finished.track.end())
  expect distance(first.rear, last.rear) <= 3.0 and distance(first.front(), last.front()) <= 3.0
}

test "neither a lesson nor rubbing out loses a loop that has closed" {
  var taught = with_square_drawn(), rubbed = with_square_drawn()
  expect taught.teach(:fans, 0) is not none and rubbed.rub_out() is not none
  expect rubbed.rub_out() is none
}

table Pause | seconds: F64 {
  blink     | 0.02
  breath    | 0.4
  rest      | 2.5
}

type Event =
  | press(i8, i8)
  | move(i8, i8)
  | release
  // Random moves seldom close a loop, so this draws a whole one.
  | triangle(i8, i8)
  | lesson(Lesson)
  // Escape does this, and so does wearing a saved cloth.
  | rub_out
  // This is over a cloth that came from a straight drag.
  | choose(Times)
  | pause(Pause)

type Events = List<Event> where it.size <= 14

fn place_at(x: i8, y: i8) -> Point { point(F64(x), F64(y)) * 2.0 }

// Time passes in slices that are too short for two steps. Returns where she was after each.
fn watch(edit outing: Outing, seconds: F64) -> List<Tandem> {
  var seen = List<Tandem>(), passed = 0.0
  while passed < seconds {
    slice = 1.0 / F64(250 + 12 * outing.ride().steps_left() + outing.ride().plan.steps.size / 4)
    _ = outing.pass(slice)
    passed += slice
    if seen.last() != outing.tandem() { seen.push(outing.tandem()) }
  }

  seen
}

const dash_at_four = Sketch {
  strokes: [[point(0.0, 0.0), point(100.0, 0.0)]],
  has_seam: false,
  flower: flower_of(4),
}

// Returns everywhere that the tandem was, in order.
fn film(events: [Event]) -> List<Tandem> {
  var outing = Outing()
  var seen: List<Tandem> = [outing.tandem()]
  for event in events {
    match event {
      :press(x, y) => _ = outing.press(place_at(x, y))
      :move(x, y) => outing.move_to(place_at(x, y))
      :release => outing.release()
      :triangle(x, y) => {
        _ = outing.press(place_at(x, y))
        for corner in [point(150.0, 20.0), point(40.0, -90.0), point(0.0, 0.0)] {
          outing.move_to(place_at(x, y) + corner)
        }
      }
      :lesson(lesson) => _ = outing.teach(lesson, 0)
      :rub_out => _ = outing.rub_out()
      :choose(times) => _ = outing.choose(times, dash_at_four)
      :pause(pause) => seen.append(watch(edit outing, pause.seconds))
    }

    seen.push(outing.tandem())
  }

  seen
}

fn expect_no_jump(seen: [Tandem]) {
  for i in 1..seen.size {
    expect distance(seen[i - 1].rear, seen[i].rear) < 2.001
    expect distance(seen[i - 1].front(), seen[i].front()) < 4.5
    expect (seen[i].rear - seen[i - 1].rear).dot(seen[i].heading.unit()) > -1e-9
  }
}

test "neither wheel jumps, whatever happens and in whatever order" (events: Events) {
  expect_no_jump(film(events))
}

test "she rides all of a closed loop, however soon and however often she's interrupted" {
  first = each(Event.press(-100, 100), Event.lesson(:suns), Event.rub_out)
  second = each(Event.release, Event.press(-50, 50), Event.lesson(:fans), Event.rub_out)
  seen = film([:triangle(100, -100), first, :pause(:blink), second, :pause(:rest), :pause(:rest)])
  expect_no_jump(seen)
  for corner in [point(350.0, -180.0), point(240.0, -290.0)] {
    expect seen.any(tandem => distance(tandem.rear, corner) < 8.0)
  }
}

test "she rides all of a flower before she rides it at another count" {
  seen = film([:choose(6), :pause(:breath), :choose(3), :pause(:rest)])
  expect_no_jump(seen)
  for corner in [point(100.0, 173.0), point(-50.0, 87.0), point(50.0, 87.0)] {
    expect seen.any(tandem => distance(tandem.rear, corner) < 2.0)
  }
}

// This is the largest that a pixel gets.
const phone_pixel = 1.0 / 0.6

table Speed | scale: F64 {
  trembling | 0.025
  slow      | 0.1
  steady    | 0.4
  quick     | 1.5
}

type Gesture =
  | move(speed: Speed, x: i8, y: i8)
  // Heads for a place that's near the start, and goes as far again beyond it.
  | dash_past_home(x: i8, y: i8)
  // Lets go, and presses again somewhere in the green ring.
  | pick_up(x: i8, y: i8)

type Gestures = List<Gesture> where it.size <= 30

fn gap_to_path(place: Point, path: [(Point, Point)]) -> F64 {
  path.map(((from, to)) => distance_to_segment(place, from, to)).min() else panic("it has a start")
}

// A press that misses her wheel leaves a gap in the path. She may cut across this circle to join
// it.
data Join { wheel: Point, radius: F64 }

fn outside_by(place: Point, joins: [Join]) -> F64 {
  joins.map(join => distance(join.wheel, place) - join.radius).min() else F64.infinity()
}

// Draws from the origin, and compares her track with everywhere that the pressed pointer went.
fn expect_to_follow(gestures: [Gesture], pixel: F64 = 1.0) {
  home = point(0.0, 0.0)
  tremor = 3.0 * pixel
  var outing = Outing(), pointer = home, furthest = 0.0, joins = List<Join>()
  var path: List<(Point, Point)> = [(home, home)]
  _ = outing.press(home)
  for gesture in gestures {
    from = pointer
    match gesture {
      :move(speed, x, y) => pointer += point(F64(x), F64(y)) * speed.scale
      :dash_past_home(x, y) => pointer = pointer.mix(point(F64(x), F64(y)) / 5.0, 2.0)
      :pick_up(x, y) => {
        outing.release()
        :dyeing(drawing) = outing.activity else break
        expect distance(drawing.last_seen, pointer) < tremor + 1.3 * pixel
          or joins.last()?.wheel == drawing.last_seen
        gap = point(F64(x), F64(y)) * 0.27
        joins.push(Join { wheel: drawing.last_seen, radius: min(50.0, 2.0 * gap.length()) })
        pointer = drawing.last_seen + gap
        _ = outing.press(pointer)
        continue
      }
    }

    outing.move_to(pointer, pixel: pixel)
    miss = distance_to_segment(home, from, pointer)
    is_led = outside_by(from, joins) > 5.0
    if outing.activity.has_closed() {
      expect furthest > 43.0 and (miss < 29.0 or not is_led)

      // Where the pointer went after it had passed the start doesn't count.
      path.push((from, from.mix(pointer, min(1.0, from.length() / distance(from, pointer)))))
      break
    }

    expect furthest < 53.0 or miss > 19.0 or not is_led
    path.push((from, pointer))
    if outside_by(pointer, joins) > -5.0 { furthest = max(furthest, pointer.length()) }
  }

  outing.release()
  hers = outing.ride().course().steps.map(step => step.rear)
  for place in hers {
    // A ring's edge is found to the nearest unit, so two that nearly touch make one shortcut.
    if place.length() > 25.0 and outside_by(place, joins) > 1.0 {
      expect gap_to_path(place, path) < 5.0
    }
  }

  // What would be saved rides the same track, though the pointer was steadied and filled in.
  if outing.activity.drawing() is some(drawing) {
    expect_same_track(replayed(drawing.sketch), drawing.ride.course(), within: 1e-3)
  }

  // She leaves none of the path out. A ride may turn 12 short of a hairpin's tip, and the last 3
  // of that tip may have been taken for a tremor.
  for (seen, _) in path {
    // A place just outside a join may be steadied into it, or be a tremor away from one inside it.
    if outside_by(seen, joins) > tremor + 1.3 * pixel {
      expect hers.any(place => distance(place, seen) < 12.0 + 3.0)
    }
  }
}

test "outside the rings, she keeps within 5 of a pressed pointer's path" (gestures: Gestures) {
  for pixel in [1.0, phone_pixel] { expect_to_follow(gestures, pixel: pixel) }
}

test "she follows a quick last move as far as the red ring, and only then turns for home" {
  expect_to_follow([:move(:quick, 127, 0), :move(:quick, -127, 127), :dash_past_home(110, 0)])
}

test "she doesn't leave the red ring to join his ribbon" {
  expect_to_follow([:dash_past_home(0, -3), :dash_past_home(-64, 67), :dash_past_home(-14, 37)])
}

test "after she's picked up, she joins a quick pointer's path at the green ring" {
  expect_to_follow([:move(:quick, 127, 0), :pick_up(0, 127), :move(:quick, 127, 0)])
}

test "picked up by her wheel, she follows a short drag" {
  var outing = waiting_at_origin()
  _ = outing.press(point(0.0, 0.0))
  outing.move_to(point(30.0, 30.0))
  outing.release()
  expect distance(outing.ride().plan.end().rear, point(30.0, 30.0)) < 5.0
}

test "once she has left the green ring, small moves steer her again" {
  expect_to_follow([
    :move(:quick, 127, 0), :pick_up(0, 0), :move(:quick, 60, 0), :move(:steady, 0, 100),
    :move(:steady, 100, -100),
  ])
}

test "a tremor at a corner doesn't take her off the quick move that follows" {
  before: List<Gesture> = [:move(:steady, 18, 12), :move(:quick, 17, 21), :move(:quick, 0, 7)]
  tremor: List<Gesture> = [:move(:slow, 0, 6), :move(:trembling, 0, 16), :move(:trembling, 0, 11)]
  expect_to_follow(before + tremor + [:move(:quick, 22, 0)], pixel: phone_pixel)
}

test "a hand that trembles doesn't steer her, but one that creeps does" {
  var outing = Outing()
  _ = outing.press(point(0.0, 0.0))
  outing.move_to(point(200.0, 0.0))
  before = outing.ride().plan
  for i in 0..300 { outing.move_to(point(200.0, 0.0) + polar(2.9, F64(i) * 2.4)) }
  expect outing.ride().plan == before

  for i in 0..=200 { outing.move_to(point(200.0 + F64(i) / 2.0, 0.0)) }
  expect distance(outing.ride().plan.end().rear, point(300.0 - 17.0, 0.0)) < 5.0
}

test "she keeps within 5 of a hovering pointer's path too" (moves: List<(Speed, i8, i8)>) {
  var outing = Outing(), pointer = Tandem().rear
  var path: List<(Point, Point)> = [(pointer, pointer)]
  for (speed, x, y) in moves {
    from = pointer
    pointer += point(F64(x), F64(y)) * speed.scale
    path.push((from, pointer))
    outing.move_to(pointer, pixel: phone_pixel)
  }

  for step in outing.ride().plan.steps { expect gap_to_path(step.rear, path) < 5.0 }
}
