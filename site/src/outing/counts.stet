// What choosing a count does.
part of outing

// `on_ground` is the sketch of the cloth on the ground, if that may be ridden afresh.
pub fn Outing.choose(edit self, times: Times, on_ground: Sketch?) -> Loop? {
  claim identical(@tandem(), old @tandem())
  claim if old @is_pressed() { identical(self, old self) } else { @times == times }

  // A loop that has closed is either left to her or handed over, and she still rides all of it.
  claim if result is some(closed) {
    @hands_over(old self, closed)
  } else {
    not old @activity.has_closed() or @carries_on(old self, result)
  }

  // An open line becomes a new flower. Any other ride that a count begins is a retry.
  spec is_chosen = times > 1 and not old @is_pressed()
  claim if is_chosen and old @activity.is_waiting() {
    @activity.is_riding_flower()
      and @activity is :finishing(_, _)
      and @ride().only_extends(old @ride())
  } else {
    @carries_on(old self, result)
      or (is_chosen and @activity.is_riding_flower() and @activity is :retrying(_))
  }

  // Over a cloth that came from a motion, another count does set her off.
  claim if is_chosen
      and not old @activity.has_wet_tyres()
      and on_ground is some(sketch)
      and sketch.flower is some(flower)
      and flower.times != times
      and sketch.strokes.first()?.first() is not none {
    @activity is :retrying(drawing) and drawing.sketch.times() == times
  }

  // During a lesson or over any other cloth, it only sets the count.
  claim if old @activity is :teaching(_, _, _) { @carries_on(old self, result) }
  claim if old @activity.has_closed() and not old @activity.is_riding_flower() {
    @carries_on(old self, result)
  }

  claim if on_ground?.flower is none
      and not old @activity.has_closed()
      and not old @activity.is_waiting() {
    @carries_on(old self, result)
  }

  if @is_pressed() { return none }
  @times = times
  if times == 1 or @activity is :teaching(_, _, _) { return none }

  if edit @activity is :dyeing(drawing) and drawing.stage == :waiting {
    drawing.repeat(times)
    @activity.finish_if_closed()
    return none
  }

  // A loop that she's still finishing is about to be the cloth on the ground.
  if @activity.has_closed() and not @activity.is_riding_flower() { return none }
  finished = @activity.closed_loop()
  sketch = try if finished is some(closed) { closed.sketch() } else { on_ground }
  if sketch.times() == times { return none }
  @activity = :retrying(try replay(try sketch.at_count(times), lead_in: @activity.lead_in()))
  finished
}

spec fn Outing.carries_on(self, before: Outing, returned: Loop?) -> Bool {
  returned is none and identical(@activity, before.activity)
}
