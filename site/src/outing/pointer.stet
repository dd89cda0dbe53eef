// What pressing, moving and letting go of the pointer do.
part of outing

fn Outing.is_pressed(self) -> Bool {
  @pressed is not none or (@activity is :dyeing(drawing) and drawing.stage == :held)
}

// Whether the pointer is down, and letting go now would be a click.
fn is_click(pressed: Press?) -> Bool { pressed is some(press) and press.is_click() }

pub fn Outing.press(edit self, place: Point) -> Loop? {
  claim identical(@tandem(), old @tandem())
  claim @takes_over(old self, result)

  // It either picks her up, or begins as a click. Neither costs an open line.
  claim if is_click(@pressed) {
    identical(@pressed, some(Press(place)))
  } else {
    old @activity.is_waiting() and @pressed is none and identical(@ride(), old @ride())
  }

  claim if old @activity.is_waiting() and is_click(@pressed) { identical(@activity, old @activity) }

  @hand = Hand(place)
  if @activity.is_waiting() {
    is_picked_up = edit @activity is :dyeing(drawing) and drawing.pick_up(place)
    @pressed = if is_picked_up { none } else { Press(place) }
    return none
  }

  finished = @activity.closed_loop()
  @activity = :dyeing(Drawing(@activity.lead_in(), place, times: @times))
  @pressed = Press(place)
  finished
}

// `pixel` is the size on the ground of one of the pointer's pixels.
pub fn Outing.move_to(edit self, seen: Point, pixel: F64 = 1.0) {
  claim identical(@tandem(), old @tandem())
  claim if old @activity.has_closed() { identical(@activity, old @activity) }
  claim @activity.wish() == old @activity.wish()

  // A click stays one within 12 units of its start, and only more than a click ends an open line.
  claim if old @pressed is some(press)
      and press.is_click()
      and distance(press.start, seen) <= 12.0 {
    @pressed is some(now) and now.is_click() and identical(now.start, press.start)
  }

  claim if old @activity.is_waiting() and (old @pressed is none or is_click(@pressed)) {
    identical(@activity, old @activity)
  }

  if @activity is :celebrating(_, seconds) and seconds >= printed_at { @stop_celebrating() }

  var places = @hand.move_to(seen, pixel)
  was_waiting = @activity.is_waiting()
  if edit @pressed is some(press) {
    press.move_to(seen)
    if was_waiting { press.unridden.extend(places) }
  }

  if was_waiting and @pressed is some(press) and not press.is_click() {
    places = press.unridden
    @activity = :dyeing(Drawing(@activity.lead_in(), press.start, times: @times))
  }

  for place in places {
    match edit @activity {
      :strolling(ride) => ride.follow(place)
      :dyeing(drawing) => drawing.move_to(place)
      else => {}
    }
  }

  if not is_click(@pressed) { @activity.finish_if_closed() }
}

pub fn Outing.release(edit self) {
  claim identical(@tandem(), old @tandem())
  claim if old @activity.has_closed() { identical(@activity, old @activity) }
  claim @activity.wish() == old @activity.wish()

  // A click never costs an open line, and never makes a cloth.
  claim if old @activity.is_waiting() { identical(@activity, old @activity) }
  claim if is_click(old @pressed) { not @activity.has_closed() }

  // Any other motion counts as closed from the moment that it's let go.
  claim if old @tip_of_motion() is not none { @activity.is_riding_flower() }

  was_click = is_click(@pressed)
  has_come_back = @pressed is some(press) and press.has_come_back()
  @pressed = none
  if @activity.is_waiting() { return }

  if edit @activity is :dyeing(drawing) {
    if not was_click {
      drawing.release(has_come_back: has_come_back, at: @hand.pointer)
    }

    // A click or a short drag only calls her over, and leaves nothing to finish.
    if was_click or (drawing.stage == :waiting and not drawing.has_left_home) {
      var ride = drawing.ride
      ride.pull_up()
      @activity = :strolling(ride)
    }
  }

  @activity.finish_if_closed()
}

// Where the pointer is, if it's drawing a motion that letting go would end.
pub fn Outing.tip_of_motion(self) -> Point? {
  is_drawing = @activity is :dyeing(drawing) and drawing.is_motion() and drawing.stage == :held
  if is_drawing and not is_click(@pressed) { @hand.pointer } else { none }
}

// Where she'd still have to go, if a motion were let go now.
pub fn Outing.guide(self) -> List<Point> {
  tip = @tip_of_motion() else return []
  :dyeing(drawing) = @activity else panic("a motion is being drawn")
  var trial = copy drawing
  trial.release(at: tip)
  trial.ride.course().steps[@ride().behind().size..].map(step => step.rear)
}
