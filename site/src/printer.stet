// The cloth that's on the ground, painted and ready to print wherever it's shown.
import browser
import ./cloth { Cloth, Ground }
import ./motif { Motif }
import ./paint/yardage { Bolt }
import ./track { Track }

pub var bolt: Bolt? = none

// This changes whenever the bolt does, and is far cheaper to compare.
pub var edition = 0

// What Grandmother is wearing, and the edition that it was cut from.
pub var dress: CanvasPattern? = none
pub var dress_edition = 0

// Each new cloth is dyed on the next ground.
pub fn print(track: Track) {
  ground = @bolt?.cloth.ground.next() else Ground.lagoon
  @bolt = Bolt(Cloth { motif: Motif(track), ground, repeat: :half_drop })
  @edition += 1
}

pub fn sew_dress() {
  if @dress_edition == @edition { return }
  @dress = @bolt?.dress_length()
  @dress_edition = @edition
}
