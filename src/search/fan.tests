import random
import /tests/helpers/places { anywhere, at, ring }

test "a place has only the contenders that lie its way, and none if it's well inside the cell" {
  fan = Fan(at(90.0, 0.0), ring(30.0, 720))
  expect fan.contenders(at(80.0, 100.0)) == []

  found = fan.contenders(at(59.99, 100.0))
  expect found.has(200) and found.size <= small_batch
}

test "no neighbor that ties is ruled out" {
  expect Fan(at(30.0, 0.25), ring(30.0, 720)).contenders(at(90.0, 0.0)).size == 720
}

test "no nearer neighbor is ruled out, even if they're out of order" {
  var rng = random.new(each(0..8)), neighbors = ring(30.0, 720)
  if each(false, true) { rng.shuffle(edit neighbors) }

  (site, place) = (anywhere(edit rng), anywhere(edit rng))
  found = Fan(site, neighbors).contenders(place)
  for index, neighbor in neighbors {
    expect found.has(index) or place.exact().compare_nearness(site.exact(), neighbor.exact()) > 0
  }
}
