// How the ground is fitted to a canvas. The ground's origin is always at the canvas's middle.
import ./plane { Point, point, rounded }

// The width and height are in CSS pixels, and the density is the screen's pixels to each of those.
// At a distance of 2, the view has drawn back until everything is half its usual size.
pub data Viewport { width: F64, height: F64, density: F64 = 1.0, distance: F64 = 1.0 }

// A small screen shows everything smaller, so that the grandson still has room to swing.
pub fn Viewport.zoom(self) -> F64 { (min(@width, @height) / 800.0).clamp(0.6, 1.5) / @distance }

// The place on the ground that's at the bottom right corner.
pub fn Viewport.corner(self) -> Point { point(@width, @height) / (2.0 * @zoom()) }

// How wide a CSS pixel is on the ground.
pub fn Viewport.pixel(self) -> F64 { 1.0 / @zoom() }

pub fn Viewport.ground_at(self, x: F64, y: F64) -> Point {
  rounded(point(x, y) / @zoom() - @corner())
}

pub fn Viewport.screen_at(self, place: Point) -> Point { (place + @corner()) * @zoom() }

expect Viewport { width: 900.0, height: 800.0 }.ground_at(500.0, 100.0) == point(50.0, -300.0)
expect Viewport { width: 360.0, height: 600.0 }.ground_at(0.0, 330.0) == point(-300.0, 50.0)
expect Viewport { width: 900.0, height: 800.0 }.screen_at(point(50.0, 0.0)) == point(500.0, 400.0)
