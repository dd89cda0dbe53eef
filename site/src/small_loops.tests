// Loops that are closed by letting go in the red ring.
import math { tau }
import ./helpers { loop_from, pixel_circle, through }
import ./plane { Point, angle_between, distance, point, polar }
import ./sweeps { net_sweeps }
import ./track { Track }

fn track_from(path: [Point]) -> Track { loop_from(path)?.track else panic("it should close") }

fn gap_in_ribbon(track: Track) -> F64 { distance(track.steps[0].front(), track.end().front()) }

// How many times the frame has gone round, counting both ways.
fn turns_in_all(track: Track) -> F64 {
  ways = track.steps.map(step => step.heading.unit())
  List.filled_by(ways.size - 1, i => angle_between(ways[i], ways[i + 1]).abs()).sum() / tau
}

// Whether any of the ground that's 90 from the middle of her loop is left bare.
fn has_wedge(track: Track, middle: Point) -> Bool {
  ring = List.filled_by(180, i => middle + polar(90.0, tau * (F64(i) + 0.3) / 180.0))
  ring.any(place => net_sweeps(track, place, 130.0) == 0)
}

test "a full circle that's let go at its start joins the ends of his ribbon" {
  circle = pixel_circle(each(12.0, 16.0, 20.0, 23.0), way: each(1.0, -1.0))
  expect gap_in_ribbon(track_from(circle)) <= 5.0
}

test "a circle that goes three moves past its start has no wedge, and she doesn't turn back" {
  track = track_from(pixel_circle(20.0, moves: 27, way: each(1.0, -1.0)))
  expect not has_wedge(track, point(-20.0, 0.0))
  expect turns_in_all(track) < 1.25
}
