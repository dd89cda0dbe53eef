// The ground that they ride on: its canvases, its pointer and its frames.
import browser
import ./graphics
import ./hint { Hint }
import ./paint/pens { viewport_of, wiped }
import ./paint/scene { paint_scene }
import ./plane { Point }
import ./printer
import ./saving
import ./tandem { Tandem }
import ./timetable { Phase }
import ./viewport { Viewport }
import ./workshop

// A hidden tab gets no frames, and nobody should have moved much by the time it's shown again.
const longest_frame_seconds = 0.1

// This is long enough for the grandson to get his cap back and his knees in.
const settling_seconds = 2.5

// Apart from him, the picture only changes when one of these does.
data Look {
  viewport: Viewport,
  tandem: Tandem,
  phase: Phase,
  has_wet_tyres: Bool,
  is_waiting: Bool,
  tip_of_motion: Point?,
  dress_edition: Int,
  recoveries: Int,
}

var viewport = Viewport { width: 0.0, height: 0.0 }

// The riders are seen through this. The pointer and the cloth on the ground never are.
live drawn_back = Viewport { ..@viewport, distance: workshop.camera.distance }

var last_look: Look? = none
var unchanged_for = 0.0

pub view Stage() {
  <section class="stage">
    <ClothOnGround/>
    <canvas
      id="riders"
      role="img"
      aria-label="Grandmother and her grandson on a tandem, seen from above"
      on.pointerdown={if event.button == 0 { workshop.press(event.id, place_of(event)) }}
      on.pointermove={
        for place in path_of(event) { workshop.move_to(event.id, place, @viewport.pixel()) }
      }
      on.pointerup={workshop.release(event.id)}
      on.pointercancel={workshop.release(event.id)}
      on.lostpointercapture={workshop.release(event.id)}
      on.mount={await animate(element)}
    ></canvas>
    if workshop.grandson.remark() is some(words) { <SpeechBubble words={words} key={words}/> }
    <Hint/>
  </section>
}

// The cloth has a canvas of its own, which is only painted when it changes. It fades while new
// tracks are being laid, so that they can be seen.
view ClothOnGround() {
  live phase = workshop.outing.activity.phase()

  task paint {
    restart on printer.edition, @viewport, @phase

    await next_draw()
    pen = wiped(document.element("canvas#cloth"), @viewport)
    bolt = printer.bolt else return
    :repeating(share) = @phase else return
    scale = bolt.cloth.scale()
    pen.scale(scale, scale)
    bolt.unroll(pen, @viewport.corner() / scale, share: share)
  }

  <canvas
    id="cloth"
    aria-hidden="true"
    class.faded={workshop.outing.activity.has_wet_tyres()}
  ></canvas>
}

// The styles make the bubble trail after him, since nobody could read one that kept up.
view SpeechBubble(words: Str) {
  live place = @drawn_back.screen_at(workshop.outing.tandem().front())

  // He knows better than to talk over his grandmother.
  live is_below = workshop.outing.tandem().heading.y > 0.4

  <p class="bubble" class.below={@is_below} style.--x="{@place.x}px" style.--y="{@place.y}px">
    {words}
  </p>
}

fn place_of(event: PointerEvent) -> Point {
  Viewport { width: event.width, height: event.height }.ground_at(event.x, event.y)
}

// A browser sends one event for all the moves since the last frame. Some can't list them.
fn path_of(event: PointerEvent) -> List<Point> {
  whole = browser.event_of(event.handle)?.as<browser.PointerEvent>() else return [place_of(event)]
  moves = if whole.supports("getCoalescedEvents") { whole.get_coalesced_events() } else { [] }
  if moves.is_empty() { return [place_of(event)] }

  (left, top) = (event.client_x - event.x, event.client_y - event.y)
  moves.map(it => place_of(PointerEvent { ..event, x: it.client_x - left, y: it.client_y - top }))
}

fn animate(canvas: HTMLCanvasElement) {
  var last_frame = await Window.next_frame()
  loop {
    now = await Window.next_frame()
    seconds = ((now - last_frame) / 1000.0).clamp(0.0, longest_frame_seconds)
    last_frame = now
    @viewport = viewport_of(canvas)
    workshop.pass_frame(seconds, @viewport)
    if saving.is_pending or printer.paint.running or has_settled(seconds) { continue }

    pen = wiped(canvas, @drawn_back)
    paint_scene(pen, workshop.outing, workshop.grandson, printer.bolt, printer.dress)
  }
}

// Once nothing has changed for a while, frames aren't painted, which spares a battery.
fn has_settled(seconds: F64) -> Bool {
  look = Look {
    viewport: @drawn_back,
    tandem: workshop.outing.tandem(),
    phase: workshop.outing.activity.phase(),
    has_wet_tyres: workshop.outing.activity.has_wet_tyres(),
    is_waiting: workshop.outing.activity.is_waiting(),
    tip_of_motion: workshop.outing.tip_of_motion(),
    dress_edition: printer.dress_edition,
    recoveries: graphics.recoveries,
  }

  @unchanged_for = if @last_look == look { @unchanged_for + seconds } else { 0.0 }
  @last_look = look
  @unchanged_for > settling_seconds
}
