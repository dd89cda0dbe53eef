// A browser can reset its graphics. That wipes every canvas and pattern, on the page or off it.
import browser

// Whatever was painted before this last changed is gone.
pub var losses = 0

// Whatever shows a canvas paints it again when this changes.
pub var recoveries = 0

task listen {
  window.on_contextlost(_ => @losses += 1, capture: true)
  window.on_contextrestored(_ => recover(), capture: true)
}

// The canvases come back one by one, and painting them all for each would be slow.
action recover() {
  restart if running

  await sleep(100ms)
  @recoveries += 1
}
