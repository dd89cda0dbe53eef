// The cloth that's on the ground, painted and ready to print wherever it's shown.
import browser
import widgets/toasts
import ./cloth { Cloth, Ground, Repeat, Wish }
import ./graphics
import ./motif { Motif }
import ./paint/pens { blank, is_corner_painted }
import ./paint/yardage { Bolt }
import ./plane { point }
import ./saving
import ./track { Track }

const picture_pixels = 2400
const tiles_in_picture = 2.0

pub var cloth: Cloth? = none
var cloths_laid = 0

// The cloth once it's painted. Until then this is the one before it.
pub var bolt: Bolt? = none

// This changes whenever the bolt does, and is far cheaper to compare.
pub var edition = 0

// What Grandmother is wearing, and the edition that it was cut from.
pub var dress: CanvasPattern? = none
pub var dress_edition = 0

pub live ground = @cloth?.ground else Ground.lagoon
pub live repeat = @cloth?.repeat else Repeat.half_drop

// Unless another is chosen, each new cloth is dyed on the next ground.
live next_ground = if @cloth is none { @ground } else { @ground.next() }

pub fn ground_for(wish: Wish) -> Ground { wish.ground else @next_ground }
pub fn repeat_for(wish: Wish) -> Repeat { wish.repeat else @repeat }

pub fn print(track: Track, wish: Wish) {
  lay(Cloth { motif: Motif(track), ground: ground_for(wish), repeat: repeat_for(wish) })
}

pub fn reprint(track: Track) {
  lay(Cloth { motif: Motif(track), ground: @ground, repeat: @repeat })
}

pub fn restyle(new_ground: Ground, new_repeat: Repeat) {
  if @cloth is some(laid) {
    lay(Cloth { ..laid, ground: new_ground, repeat: new_repeat })
  }
}

pub fn lay(take new: Cloth) {
  @cloth = new
  @cloths_laid += 1
  paint()
}

pub action paint() {
  restart if running

  await saving.let_save_finish()
  @bolt = @cloth.map(it => Bolt(it))
  @edition += 1
}

task paint_after_reset {
  restart on graphics.recoveries

  if @bolt is not none { paint() }
}

pub fn sew_dress() {
  if @dress_edition == @edition { return }
  @dress = @bolt?.dress_length()
  @dress_edition = @edition
}

pub fn save_picture() {
  if @cloth is some(laid) { make_picture(laid, @cloths_laid) }
}

// The picture is a whole number of tiles across, so copies of it join up.
action make_picture(asked: Cloth, number: Int) {
  skip if running for number

  await saving.let_save_finish()
  await until not paint.running
  saved = if number == @cloths_laid and @bolt is some(painted) and painted.is_intact() {
    painted
  } else {
    Bolt(asked)
  }

  side = saved.cloth.repeat.tile * tiles_in_picture
  pen = blank(picture_pixels, picture_pixels, F64(picture_pixels) / side)
  saved.unroll(pen, point(side, side) / 2.0)
  made = await pen.canvas.blob("image/png")
  if made is some(picture) and saved.is_intact() and is_corner_painted(pen) {
    Files.download(File([picture], "grandmothers-cloth.png", type: "image/png"))
  } else {
    // This stays, since painting the page again could take as long as a toast lasts.
    toasts.show("The picture couldn't be made.", kind: :error, duration: 0s)
  }
}
