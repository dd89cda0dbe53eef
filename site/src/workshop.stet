// The page's state.
import browser
import widgets/toasts
import ./camera { Camera }
import ./cloth { Wish }
import ./flower { Times }
import ./grandson { Grandson }
import ./laid
import ./lessons { Lesson }
import ./loops { Loop }
import ./outing { Outing }
import ./plane { Point }
import ./printer
import ./ride { most_steps }
import ./saving
import ./viewport { Viewport }
import ./wardrobe

const long_enough_to_finish = 60.0

pub var outing = Outing()
pub var grandson = Grandson {}
pub var camera = Camera()

var showings = Map<Lesson, Int>()

// The pointer that's drawing. Any other finger is ignored until this one lifts.
var holder: Int? = none

pub live is_pressed = @holder is not none
pub live times = @outing.times

// Ground and Repeat are for the cloth that's coming, or else the one on the ground.
live is_cloth_coming = @outing.activity.is_cloth_coming()
live coming_style = @outing.activity.wish()
pub live ground = if @is_cloth_coming { laid.ground_for(@coming_style) } else { laid.ground }
pub live repeat = if @is_cloth_coming { laid.repeat_for(@coming_style) } else { laid.repeat }

// During a retry it isn't clear which count is meant, and a pinned cloth couldn't take the new one.
live is_retrying = @outing.activity is :retrying(_)
pub live can_pin = wardrobe.is_on_shelf and not @is_cloth_coming and not @is_retrying

task open_with_a_lesson {
  teach(:daisies)
  if prefers_stillness() { pass(long_enough_to_finish) }
}

// A page that's hidden or left gets no more frames, so she might never reach the end of a loop.
task print_before_leaving {
  document.on_visibilitychange(_ => print_if_closed())
  window.on_pagehide(_ => {
    print_if_closed()
    saving.leave()
  })
}

fn print_if_closed() {
  if @outing.activity.has_closed() { rub_out() }
}

fn prefers_stillness() -> Bool { Window.matches_media("(prefers-reduced-motion: reduce)") }

pub fn press(pointer: Int, place: Point) {
  if is_held_by_another(pointer) { return }
  @holder = pointer
  @camera = Camera()
  if @outing.press(place) is some(finished) { print(finished) }
}

pub fn move_to(pointer: Int, place: Point, pixel: F64) {
  if not is_held_by_another(pointer) { @outing.move_to(place, pixel: pixel) }
}

pub fn release(pointer: Int) {
  if @holder != pointer { return }
  @holder = none
  @outing.release()
}

fn is_held_by_another(pointer: Int) -> Bool { @holder is not none and @holder != pointer }

pub fn teach(lesson: Lesson) {
  showing = @showings.get(lesson) else 0
  @showings[lesson] = showing + 1
  if @outing.teach(lesson, showing) is some(finished) { print(finished) }
}

pub fn choose(count: Times) {
  on_ground = if wardrobe.is_pinned { none } else { laid.current?.sketch }
  if @outing.choose(count, on_ground) is some(finished) { print(finished) }
}

pub fn restyle(wish: Wish) {
  if @is_cloth_coming {
    @outing.wish_for(wish)
  } else {
    wardrobe.restyle(wish.ground else laid.ground, wish.repeat else laid.repeat)
  }
}

pub fn toggle_pin() {
  if @can_pin { wardrobe.toggle_pin() }
}

pub fn rub_out() {
  if @outing.rub_out() is some(finished) { print(finished) }
}

pub fn wear(id: Text) {
  // Printing a new loop now would push out the marked cloth, so she's left to finish it.
  would_be_pushed_out = @outing.activity is :finishing(_, _) and wardrobe.marked == id
  if not would_be_pushed_out { rub_out() }

  // It's looked up only now, since printing a retry may have changed its count.
  kept = wardrobe.keepsakes.first_where(it => it.id == id) else return
  wardrobe.wear(kept)
  if kept.flower is some(flower) { @outing.times = flower.times }
}

pub fn pass_frame(seconds: F64, viewport: Viewport) {
  pass(seconds, may_ride: @camera.shows_all(@outing.activity, viewport))
  @camera.follow(@outing.activity, viewport, seconds, prefers_stillness())
}

fn pass(seconds: F64, may_ride: Bool = true) {
  before = @outing.tandem()
  if may_ride and @outing.pass(seconds) is some(finished) { print(finished) }
  @grandson.endure(before, @outing.tandem(), seconds)

  if @outing.activity.phase() is :flooding(_) and prefers_stillness() { @outing.stop_celebrating() }

  // The dress waits until there's cloth to cut it from.
  if @outing.activity.phase() is :repeating(_) { printer.sew_dress() }
}

fn print(finished: Loop) {
  wardrobe.print(finished)
  @grandson.take_credit()
  if finished.track.steps.size >= most_steps { say_dye_ran_out() }
}

// Painting so long a cloth would use up the toast's time.
action say_dye_ran_out() {
  overlap if running

  await until not printer.paint.running
  toasts.show("The dye ran out, so she printed what she had ridden.")
}
