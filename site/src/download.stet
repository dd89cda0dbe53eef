// Save as a picture.
import browser
import widgets/toasts
import ./cloth { Cloth }
import ./laid
import ./paint/pens { blank, is_corner_painted }
import ./paint/yardage { Bolt }
import ./plane { point }
import ./printer
import ./saving

const picture_pixels = 2400
const tiles_in_picture = 2.0

pub fn save_picture() {
  if laid.current is some(it) { make_picture(it.cloth, it.number) }
}

// The picture is a whole number of tiles across, so copies of it join up.
action make_picture(asked: Cloth, number: Int) {
  skip if running for number

  await saving.let_save_finish()
  await until not printer.paint.running
  is_still_laid = laid.current?.number == number
  saved = if is_still_laid and printer.bolt is some(painted) and painted.is_intact() {
    painted
  } else {
    Bolt(asked)
  }

  side = saved.cloth.repeat.tile * tiles_in_picture
  pen = blank(picture_pixels, picture_pixels, F64(picture_pixels) / side)
  saved.unroll(pen, point(side, side) / 2.0)
  made = await pen.canvas.blob("image/png")
  if made is some(picture) and saved.is_intact() and is_corner_painted(pen) {
    Files.download(File([picture], "grandmothers-cloth.png", type: "image/png"))
  } else {
    // This stays, since painting the page again could take as long as a toast lasts.
    toasts.show("The picture couldn't be made.", kind: :error, duration: 0s)
  }
}
