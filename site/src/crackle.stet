// The hairline veins that dye leaves where it has crept into cracks in the wax.
import math { tau }
import random
import ./plane { Point, point, polar }

// Scatters veins over a square that reaches this far from the origin. They're the same each time.
pub fn veins(reach: F64, area_of_each: F64) -> List<List<Point>> {
  var rng = random.new(1846), found = List<List<Point>>()
  for _ in 0..(4.0 * reach * reach / area_of_each).to_int_clamped(high: 2000) {
    var angle = rng.float() * tau
    var vein: List<Point> = [point(rng.float() - 0.5, rng.float() - 0.5) * (2.0 * reach)]
    for i in 0..rng.between(3, 8) {
      angle += 0.55 * rng.normal()
      vein.push(vein[i] + polar(5.0 + 11.0 * rng.float(), angle))
    }

    found.push(vein)
  }

  found
}

expect veins(50.0, 1000.0).size == 10
