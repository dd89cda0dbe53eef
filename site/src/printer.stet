// Paints the cloth that's on the ground, so that it's ready to print wherever it's shown.
import browser
import ./graphics
import ./laid
import ./paint/yardage { Bolt }
import ./saving

// The cloth once it's painted. Until then this is the one before it.
pub var bolt: Bolt? = none

// This changes whenever the bolt does, and is far cheaper to compare.
pub var edition = 0

// What Grandmother is wearing, and the edition that it was cut from.
pub var dress: CanvasPattern? = none
pub var dress_edition = 0

pub action paint() {
  restart if running

  await saving.let_save_finish()
  @bolt = laid.current.map(it => Bolt(it.cloth))
  @edition += 1
}

task paint_after_reset {
  restart on graphics.recoveries

  if @bolt is not none { paint() }
}

pub fn sew_dress() {
  if @dress_edition == @edition { return }
  @dress = @bolt?.dress_length()
  @dress_edition = @edition
}
