// A closer look at the dress.
import browser
import ./art/figure { Figure }
import ./art/standing
import ./graphics
import ./paint/figures { paint_backing, paint_figures }
import ./paint/pens { viewport_of, wiped }
import ./printer
import ./viewport { Viewport }

pub view Portrait() {
  var frame = Viewport { width: 0.0, height: 0.0 }

  task paint {
    restart on printer.dress_edition, @frame, graphics.recoveries

    await next_draw()
    pen = wiped(document.element("canvas#portrait"), @frame)
    scale = 0.94 * @frame.height / @frame.zoom() / standing.height
    figures = [Figure { parts: standing.parts, scale }]
    paint_backing(pen, figures)
    paint_figures(pen, figures, printer.dress)
  }

  <div class="portrait">
    <canvas
      id="portrait"
      role="img"
      aria-label={
        if printer.dress is none {
          "Grandmother, in a plain white dress"
        } else {
          "Grandmother, in a dress made from the cloth"
        }
      }
      on.mount={ResizeObserver(_ => @frame = viewport_of(element)).observe(element)}
    ></canvas>
  </div>
}
