import ./plane { polar }

fn line_through(sightings: [Point]) -> List<Point> {
  var route = Route(sightings[0]), line = List<Point>()
  for seen in sightings { line.append(route.extend(seen)) }
  line + route.catch_up()
}

expect paces(point(0.0, 0.0), point(0.0, 5.0), 2.0) == [point(0.0, 2.0), point(0.0, 4.0)]
expect paces(point(1.0, 1.0), point(1.0, 1.0), 2.0).is_empty()

test "the line begins and ends where the pointer did" {
  line = line_through([point(10.0, 10.0), point(90.0, 10.0), point(90.0, 55.0)])
  expect distance(line[0], point(10.0, 10.0)) < 0.1
  expect distance(line[line.size - 1], point(90.0, 55.0)) < 1e-9
}

test "a circle that's drawn quickly doesn't become a polygon" {
  // The middles of this polygon's sides are 1.7 inside the circle.
  line = line_through(List.filled_by(20, i => polar(150.0, F64(i) * 0.3)))
  expect line[40..].all(place => place.length().is_near(150.0, 0.25))
}

test "a small wiggle survives" {
  line = line_through(List.filled_by(100, i => point(F64(i) * 3.0, 4.0 * (F64(i) * 0.3).sin())))
  expect line.any(place => place.y > 3.0) and line.any(place => place.y < -3.0)
}
