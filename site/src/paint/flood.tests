import test_tabs { wait }
import ../helpers { color_on, drag_through, dyes_near, lagoon_dye, open_page, pixel_on }
import ../sweeps { Shape, patches, track_of }

with test_tabs

test "any loop's flood is painted where the frame swept, between the marks of its two tyres" {
  set_time_limit(3m)
  shape = each(Shape.all)
  track = track_of(shape.stroke())
  tab = open_page()
  drag_through(tab, shape.stroke())
  tab.pointer_up()
  wait(1300ms)

  for patch in patches(track, 6) {
    if patch.band == :undyed {
      expect color_on(tab, "#riders", patch.at) == "clear"
    } else {
      expect dyes_near(patch.at, it => pixel_on(tab, "#riders", it))
        == [lagoon_dye(patch.band, false)]
    }
  }

  for i in 0..track.steps.size by 70 {
    expect color_on(tab, "#riders", track.steps[i].rear) != "clear"
    expect color_on(tab, "#riders", track.steps[i].rear.mix(track.steps[i].front(), 1.04))
      != "clear"
  }
}
