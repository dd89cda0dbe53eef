// Cut-paper pictures, as plain data.
import ../plane { Point, point }

// `print` is the cloth that Grandmother is wearing.
pub type Paint = color(Text) | print

// An SVG path, which is filled if it has no width. A detail has no outline and casts no shadow.
pub data Part { path: Text, paint: Paint, width: F64 = 0.0, is_detail: Bool = false }

// Parts that are moved, turned and scaled together. Later ones lie on top.
pub data Figure {
  parts: List<Part>,
  at: Point = point(0.0, 0.0),
  angle: F64 = 0.0,
  scale: F64 = 1.0,
}

pub fn shape(path: Str, color: Str) -> Part { Part { path, paint: :color(color) } }

pub fn printed(path: Str) -> Part { Part { path, paint: :print } }

pub fn tube(path: Str, width: F64, color: Str) -> Part {
  Part { path, paint: :color(color), width }
}

pub fn Part.detail(self) -> Part { Part { ..self, is_detail: true } }

pub fn oval(x: F64, y: F64, half_width: F64, half_height: F64) -> Text {
  half = "A{half_width} {half_height} 0 1 0"
  "M{x - half_width} {y} {half} {x + half_width} {y} {half} {x - half_width} {y}Z"
}

pub fn disc(x: F64, y: F64, radius: F64) -> Text { oval(x, y, radius, radius) }
