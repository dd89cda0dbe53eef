import ./plane { distance }

test "every ground's motif has indigo, marigold and red" (ground: Ground) {
  dyes = ground.dyes()
  expect dyes.has(indigo) and dyes.has(marigold) and dyes.has(red)
}

test "no stamp is printed over another" (repeat: Repeat) {
  stamps = repeat.stamps_out_to(point(700.0, 700.0))
  for i, stamp in stamps {
    expect stamps[..i].all(other => distance(stamp.at, other.at) >= stamp.radius + other.radius)
  }
}

test "the repeat reaches every edge of a wide screen" (repeat: Repeat) {
  stamps = repeat.stamps_out_to(point(1700.0, 500.0))
  for x in -17..=17 {
    for y in -5..=5 {
      place = point(F64(x), F64(y)) * 100.0
      expect stamps.any(stamp => distance(stamp.at, place) < stamp.radius + 80.0)
    }
  }
}
