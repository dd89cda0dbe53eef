// A swatch for each cloth in the wardrobe.
import browser
import icons { Icon }
import ./colors { marigold }
import ./graphics
import ./keepsake { Keepsake }
import ./laid
import ./paint/block { carve }
import ./paint/pens { pen_for }
import ./saving
import ./shelving { capacity, most_pins, pin_count }
import ./wardrobe
import ./workshop

const swatch_pixels = 96

pub view Shelf() {
  live can_be_spared = pin_count(wardrobe.keepsakes) < most_pins

  <div class="choices cloths" role="group" aria-label="Your cloths">
    <header>
      <h2>"Your cloths"</h2>
      <button
        aria-pressed={wardrobe.is_pinned}
        disabled={not workshop.can_pin}
        on.click={workshop.toggle_pin()}
      >
        <Icon name={icons.pin}/>
        "Pin"
      </button>
    </header>
    if wardrobe.keepsakes.is_empty() {
      <p>"Up to {capacity} that you draw are kept here."</p>
    }
    <div class="shelf">
      for i, kept in wardrobe.keepsakes {
        <button
          class="swatch"
          aria-label={
            if kept.is_pinned { "Wear cloth {i + 1}, pinned" } else { "Wear cloth {i + 1}" }
          }
          aria-pressed={laid.id == kept.id}
          aria-describedby={if wardrobe.marked == kept.id { "goes-next" } else { none }}
          style.--color={kept.ground.color}
          style.--echo={kept.ground.color}
          on.click={workshop.wear(kept.id)}
        >
          <canvas
            key="{kept.ground.name} {kept.flower?.times else 1} {graphics.recoveries}"
            aria-hidden="true"
            width={swatch_pixels}
            height={swatch_pixels}
            on.mount={await paint_swatch(element, kept)}
          ></canvas>
          if kept.is_pinned {
            <span class="pin"><Icon name={icons.pin}/></span>
          }
          if wardrobe.marked == kept.id { <Mark/> }
        </button>
      }
    </div>
    if wardrobe.keepsakes.find_where(kept => wardrobe.marked == kept.id) is some(at) {
      <p id="goes-next">
        <Mark/>
        if @can_be_spared {
          "Cloth {at + 1} goes next, unless worn."
        } else {
          "Cloth {at + 1} goes next, even if worn."
        }
      </p>
    }
  </div>
}

view Mark() {
  <span class="mark"><Icon name={icons.hourglass}/></span>
}

fn paint_swatch(canvas: HTMLCanvasElement, kept: Keepsake) {
  await saving.let_save_finish()
  cloth = kept.cloth() else return
  image = carve(cloth.motif, cloth.ground.dyes(), marigold, pixels: swatch_pixels)
  pen_for(canvas).draw_image(image, 0, 0)
}
