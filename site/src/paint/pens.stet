// Small helpers for the browser's canvas.
import browser
import math { tau }
import ../plane { Point }
import ../viewport { Viewport }

pub type Pen = CanvasRenderingContext2D

pub fn pen_for(canvas: HTMLCanvasElement) -> Pen {
  pen = canvas.get_context("2d") else panic("this browser can't draw on a canvas")
  pen.line_cap = :round
  pen.line_join = :round
  pen
}

pub fn viewport_of(canvas: HTMLCanvasElement) -> Viewport {
  box = canvas.get_bounding_client_rect()
  Viewport { width: box.width, height: box.height, density: min(window.device_pixel_ratio, 2.0) }
}

// Wipes the canvas, and returns a pen that draws in the ground's units.
pub fn wiped(canvas: HTMLCanvasElement, viewport: Viewport) -> Pen {
  width = (viewport.width * viewport.density).round().to_int_clamped(low: 1)
  height = (viewport.height * viewport.density).round().to_int_clamped(low: 1)
  if canvas.width != width or canvas.height != height {
    canvas.width = width
    canvas.height = height
  }

  pen = pen_for(canvas)
  pen.reset_transform()
  pen.clear_rect(0, 0, width, height)
  scale = viewport.zoom() * viewport.density
  pen.set_transform(scale, 0, 0, scale, F64(width) / 2.0, F64(height) / 2.0)
  pen
}

// A pen for a new canvas that's not on the page, with the origin at its middle.
pub fn blank(width: Int, height: Int, scale: F64) -> Pen {
  canvas = document.create_element("canvas")
  canvas.width = width
  canvas.height = height
  pen = pen_for(canvas)
  pen.set_transform(scale, 0, 0, scale, F64(width) / 2.0, F64(height) / 2.0)
  pen
}

// Whether there's paint at the canvas's top left corner.
pub fn is_corner_painted(pen: Pen) -> Bool { pen.get_image_data(0, 0, 1, 1).data.list()[3] > 0 }

pub fn path_through(places: [Point]) -> Path2D {
  path = Path2D()
  for place in places { path.line_to(place.x, place.y) }
  path
}

pub fn paths_through(lines: [List<Point>]) -> Path2D {
  path = Path2D()
  for line in lines { path.add_path(path_through(line)) }
  path
}

pub fn circle(middle: Point, radius: F64) -> Path2D {
  path = Path2D()
  path.arc(middle.x, middle.y, radius, 0, tau)
  path
}

pub fn fill(pen: Pen, path: Path2D, color: Str) {
  pen.fill_style = color
  pen.fill(path)
}

pub fn stroke(pen: Pen, path: Path2D, width: F64, color: Str) {
  pen.line_width = width
  pen.stroke_style = color
  pen.stroke(path)
}

// A row of round dots. If they're wider than they are apart, they make a scalloped band.
pub fn dot(pen: Pen, path: Path2D, width: F64, apart: F64, color: Str) {
  pen.save()
  pen.set_line_dash([0.01, apart - 0.01])
  stroke(pen, path, width, color)
  pen.restore()
}

// Repeats a pen's square canvas, with one tile centered on the origin.
pub fn tiled(pen: Pen, side: F64) -> CanvasPattern {
  scale = side / F64(pen.canvas.width)
  pattern = pen.create_pattern(pen.canvas, "repeat") else panic("the tile is empty")
  pattern.set_transform(a: scale, d: scale, e: -side / 2.0, f: -side / 2.0)
  pattern
}

// The same line with few enough points to paint many times over.
pub fn thinned(line: [Point]) -> List<Point> {
  var places = List<Point>()
  for i in 0..line.size by 3 + line.size / 2000 { places.push(line[i]) }
  places
}
