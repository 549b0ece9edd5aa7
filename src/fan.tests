import random
import /tests/layouts { anywhere, at }

fn ring(latitude: F64) -> List<Direction> {
  List.filled_by(720, index => at(latitude, F64(index) / 2.0))
}

test "a place has only the contenders that lie its way, and none if it's well inside the cell" {
  fan = Fan(at(90.0, 0.0), ring(30.0))
  expect fan.contenders(at(80.0, 100.0)) == []

  found = fan.contenders(at(59.99, 100.0))
  expect found.has(200) and found.size <= short_run
}

test "no neighbor that ties is ruled out" {
  expect Fan(at(30.0, 0.25), ring(30.0)).contenders(at(90.0, 0.0)).size == 720
}

test "no nearer neighbor is ruled out, even if they're out of order" {
  var rng = random.new(each(0..8)), neighbors = ring(30.0)
  if each(false, true) { rng.shuffle(edit neighbors) }

  (site, place) = (anywhere(edit rng), anywhere(edit rng))
  found = Fan(site, neighbors).contenders(place)
  for index, neighbor in neighbors {
    expect found.has(index) or place.exact().compare_nearness(site.exact(), neighbor.exact()) > 0
  }
}
