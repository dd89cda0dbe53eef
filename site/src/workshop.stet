// The page's state.
import ./grandson { Grandson }
import ./outing { Outing }
import ./plane { Point }

pub var outing = Outing()
pub var grandson = Grandson {}

// The pointer that's drawing. Any other finger is ignored until this one lifts.
var holder: Int? = none

pub fn press(pointer: Int, place: Point) {
  if is_held_by_another(pointer) { return }
  @holder = pointer
  @outing.press(place)
}

pub fn move_to(pointer: Int, place: Point) {
  if not is_held_by_another(pointer) { @outing.move_to(place) }
}

pub fn release(pointer: Int) {
  if @holder != pointer { return }
  @holder = none
  @outing.release()
}

fn is_held_by_another(pointer: Int) -> Bool { @holder is not none and @holder != pointer }

pub fn pass(seconds: F64) {
  before = @outing.tandem()
  @outing.pass(seconds)
  @grandson.endure(before, @outing.tandem(), seconds)
}
