// These go from whole pixels to the frame's heading in the way that the page does.
import math { tau }
import random
import ./outing { Outing }
import ./plane { angle_between, polar }
import ./tandem { Tandem }
import ./viewport { Viewport }

// Their zooms are 0.6, 0.8, 1 and 1.5.
table Screen | side: F64 {
  phone      | 390.0
  tablet     | 640.0
  laptop     | 800.0
  monitor    | 1200.0
}

fn Screen.viewport(self) -> Viewport { Viewport { width: @side, height: @side } }

// The path is in pixels, and is rounded to whole ones.
fn ridden(screen: Screen, path: [Point]) -> List<Tandem> {
  viewport = screen.viewport()
  places = path.map(it => viewport.ground_at(it.x.round(), it.y.round()))
  var outing = Outing()
  _ = outing.press(places[0])
  for place in places { outing.move_to(place, pixel: viewport.pixel()) }
  outing.release()
  outing.ride().course().steps
}

fn line(from: Point, angle: F64, pixels_a_move: Int) -> List<Point> {
  List.filled_by(600 / pixels_a_move, i => from + polar(F64(i * pixels_a_move), angle))
}

fn widest_swing(steps: [Tandem], angle: F64) -> F64 {
  swings = steps.map(step => angle_between(polar(1.0, angle), step.heading.unit()).abs())
  swings.max() else panic("she hasn't moved")
}

test "she doesn't wobble on a shallow line that's drawn a pixel at a time" (screen: Screen) {
  for slope in [0.002, 0.005, 0.01, -0.01] {
    steps = ridden(screen, line(point(0.0, 0.0), slope.atan(), 1))
    expect widest_swing(steps, slope.atan()) < 0.04
  }
}

type PixelsAMove = Int where 1 <= it <= 30

// Generated numbers lean toward 0, so most lines are close to an axis or a diagonal, where the
// steps are furthest apart.
test "after the first 80 units, she doesn't wobble on any straight line" (
  screen: Screen,
  eighths: u8,
  tilt: i8,
  speed: PixelsAMove,
  start: (u8, u8),
) {
  angle = tau * F64(eighths) / 8.0 + F64(tilt) / 320.0
  from = point(F64(start.0), F64(start.1)) / 256.0

  // It takes 40 units to know the line, and the route spreads an earlier step over 36.
  expect widest_swing(ridden(screen, line(from, angle, speed))[40..], angle) < 0.04
}

test "she's as steady again 150 units after a corner" (
  screen: Screen,
  tilt: i8,
  speed: PixelsAMove,
) {
  angle = F64(tilt) / 320.0
  corner = screen.viewport().ground_at(0.0, 0.0)
  path = line(point(0.0, 0.0), 2.0, speed).reversed() + line(point(0.0, 0.0), angle, speed)
  after = ridden(screen, path).filter(step => (step.rear - corner).dot(polar(1.0, angle)) > 150.0)
  expect widest_swing(after, angle) < 0.04
}

test "a wiggle of three pixels still flings him, even after a straight line" (screen: Screen) {
  path = List.filled_by(600, x => point(F64(x), 3.0 * (F64(max(0, x - 300)) / 10.0).sin()))
  steps = ridden(screen, path)
  headings = steps[steps.size * 3 / 4..].map(step => step.heading.angle())
  expect headings.any(angle => angle > 0.15) and headings.any(angle => angle < -0.15)
}

test "a finger that rests on a phone doesn't turn her round" {
  trembling = List.filled_by(300, i => point(599.0, 1.0) + polar(1.4, F64(i) * 2.4))
  expect widest_swing(ridden(:phone, line(point(0.0, 0.0), 0.0, 1) + trembling), 0.0) < 0.04
}

test "a hovering hand that trembles doesn't steer her" {
  var outing = Outing()
  outing.move_to(point(200.0, 0.0))
  before = outing.ride().plan.end()
  for i in 0..300 { outing.move_to(point(200.0, 0.0) + polar(2.9, F64(i) * 2.4)) }
  expect outing.ride().plan.end() == before
}

test "on any screen, pressed or not, she stays still while the hand trembles by two pixels" (
  screen: Screen,
  is_pressed: Bool,
  angle: u8,
  speed: PixelsAMove,
  seed: u8,
) {
  viewport = screen.viewport()
  var outing = Outing(), rng = random.new(seed)
  if is_pressed { _ = outing.press(viewport.ground_at(0.0, 0.0)) }
  path = line(point(0.0, 0.0), F64(angle), speed).map(it => it.map(part => part.round()))
  for seen in path {
    outing.move_to(viewport.ground_at(seen.x, seen.y), pixel: viewport.pixel())
  }

  before = outing.ride().plan.end()
  for _ in 0..300 {
    seen = path[path.size - 1] + point(F64(rng.below(3) - 1), F64(rng.below(3) - 1))
    outing.move_to(viewport.ground_at(seen.x, seen.y), pixel: viewport.pixel())
  }

  // She may make up the last 3 pixels of the line, and she rides in whole strides.
  after = outing.ride().plan.end()
  expect distance(before.rear, after.rear) < 9.0
  expect widest_swing([after], before.heading.angle()) < 0.04
}

test "no place is shifted by much more than a pixel" (screen: Screen, moves: List<(u8, i8)>) {
  pixel = screen.viewport().pixel()
  var seen = point(0.0, 0.0), hand = Hand(seen)
  for (x, y) in moves {
    for _ in 0..10 {
      seen += point(F64(x) / 8.0, F64(y) / 64.0)
      expect distance(hand.steady(seen, pixel), seen) < 1.2 * pixel + 0.08
    }
  }
}

test "a pointer that stays in one spot for ever isn't remembered for ever" {
  var hand = Hand(point(0.0, 0.0))
  for i in 0..1000 { _ = hand.steady(polar(10.0, F64(i)), 1.0) }
  expect hand.run.size == 200
}
