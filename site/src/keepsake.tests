import ./helpers { through }
import ./plane { distance, point }

// His track in a cloth that was saved with only the first release's fields.
fn ribbon_of_old_save(corners: [(Int, Int)]) -> List<Point> {
  strokes = json.encode([through(corners)])
  text = `{"id":"old","ground":"shea","repeat":"mirror","strokes":` + strokes + "}"
  kept = json.try_decode<Keepsake>(text) else panic("it should be readable")
  kept.cloth()?.motif.his else panic("it has a stroke")
}

test "a small loop that was saved as she turned back for its start is still ridden that way" {
  spiral = [(0, 0), (14, 6), (14, 24), (-8, 28), (-20, 8), (-10, -14), (6, -16), (18, -12)]
  his = ribbon_of_old_save(spiral)
  expect his.size == 380 and distance(his[379], point(121.39, 50.09)) < 0.01
}

test "a small loop that was saved with loose ends keeps them" {
  his = ribbon_of_old_save([(0, 0), (34, 0), (34, 28), (14, 28), (14, -12)])
  expect his.size == 191 and distance(his[190], point(14.0, -139.97)) < 0.01
}
