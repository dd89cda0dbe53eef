// A press that didn't pick her up. What it comes to is judged by the pointer itself, since at this
// size a tremor matters.
import ./plane { Point, distance }
import ./rings { home_radius }

const click_radius = 12.0

pub type Press {
  pub readonly start: Point,
  // How far the pointer is from the start, and the furthest that it has been.
  away: F64 = 0.0,
  furthest: F64 = 0.0,
  // Where the hand has been while she waits on an open line, which a click has to leave alone.
  pub unridden: List<Point> = [],
}

pub fn Press.new(start: Point) -> Press { Press { start } }

pub fn Press.move_to(edit self, seen: Point) {
  @away = distance(@start, seen)
  if @away > @furthest { @furthest = @away }
}

pub fn Press.is_click(self) -> Bool { @furthest <= click_radius }

pub fn Press.has_come_back(self) -> Bool {
  @away <= if @furthest > home_radius { home_radius } else { @furthest / 2.0 }
}
