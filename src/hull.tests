import random
import /tests/helpers/layouts { Layout }
import /tests/helpers/places { at }

fn expect_empty_circles(hull: Hull) {
  for site, spokes in hull.spokes {
    for index, spoke in spokes {
      expect hull.spokes[spoke.neighbor].count(back => back.neighbor == site) == 1

      [a, b, c] = hull.faces[spoke.face]
      sides = hull.points.map(other => {
        other.side_of_circle(hull.points[a], hull.points[b], hull.points[c])
      })

      expect not sides.has(:inside)
      following = spokes[(index + 1) % spokes.size]
      expect [site, spoke.neighbor, following.neighbor].all(on_face => sides[on_face] == :on)
    }
  }
}

test "one site has no spokes, and two have one each" {
  expect Hull([Point(at(1.0, 2.0))]).spokes == [[]]
  pair = Hull([Point(at(1.0, 2.0)), Point(at(3.0, 4.0))])
  expect pair.spokes.map(spokes => spokes.map(spoke => spoke.neighbor)) == [[1], [0]]
}

test "scattered sites keep their numbers" (seed: u32) {
  var rng = random.new(seed)
  expect_empty_circles(Hull(List.filled_by(3 + rng.below(20), _ => {
    Point(at(rng.float() * 180.0 - 90.0, rng.float() * 360.0))
  })))
}

test "sites on one circle have a hull, with or without one more that's off it" {
  count = each(3, 4, 12)
  is_meridian = each(false, true)
  var points = List.filled_by(count, index => {
    degrees = F64(index) * 15.0 - 90.0
    Point(if is_meridian { at(degrees, 0.0) } else { at(-40.0, degrees) })
  })

  if each(false, true) { points.push(Point(at(10.0, 10.0))) }
  expect_empty_circles(Hull(points))
}

test "every layout has a true hull" (layout: Layout, seed: u32) {
  var rng = random.new(seed)
  hull = Hull(layout.regions(edit rng).cells.map(cell => Point(cell.position)))
  if hull.points.size > 2 { expect_empty_circles(hull) }
}
