import random
import /tests/helpers/layouts { Layout, awkward_place }
import /tests/helpers/places { at, divide_among, ring }

fn expect_empty_circles(hull: Hull) {
  for site, spokes in hull.spokes {
    for index, spoke in spokes {
      expect hull.spokes[spoke.neighbor].count(back => back.neighbor == site) == 1

      [a, b, c] = hull.faces[spoke.face]
      sides = hull.points.map(other => {
        other.side_of_circle(hull.points[a], hull.points[b], hull.points[c])
      })

      expect not sides.has(:inside)
      following = spokes[(index + 1) % spokes.size]
      expect [site, spoke.neighbor, following.neighbor].all(on_face => sides[on_face] == :on)
    }
  }
}

test "one site has no spokes, and two have one each" {
  expect Hull([Point(at(1.0, 2.0))]).spokes == [[]]
  pair = Hull([Point(at(1.0, 2.0)), Point(at(3.0, 4.0))])
  expect pair.spokes.map(spokes => spokes.map(spoke => spoke.neighbor)) == [[1], [0]]
}

test "scattered sites keep their numbers" (seed: u32) {
  var rng = random.new(seed)
  expect_empty_circles(Hull(List.filled_by(3 + rng.below(20), _ => {
    Point(at(rng.float() * 180.0 - 90.0, rng.float() * 360.0))
  })))
}

test "sites on one circle have a hull, with or without one more that's off it" {
  count = each(3, 4, 12)
  is_meridian = each(false, true)
  var points = List.filled_by(count, index => {
    degrees = F64(index) * 15.0 - 90.0
    Point(if is_meridian { at(degrees, 0.0) } else { at(-40.0, degrees) })
  })

  if each(false, true) { points.push(Point(at(10.0, 10.0))) }
  expect_empty_circles(Hull(points))
}

// Only whole numbers can tell a tie from a near miss, so the search here uses nothing else.
fn expect_first_nearest(hull: Hull, place: Direction) {
  target = place.exact().vector
  sites = hull.points.map(site => site.direction.exact())
  var best = 0
  for index, site in sites {
    if target.dot(sites[best].chord_to(site)).sign() > 0 { best = index }
  }

  expect hull.nearest(place) == best
}

test "the walk finds the first of the nearest sites" (seed: u32) {
  var rng = random.new(seed)
  grid = [-60.0, -30.0, 0.0, 30.0, 60.0].flat_map(latitude => ring(latitude, 8))
  hull = Hull(rng.sample(grid, 1 + rng.below(grid.size)).map(place => Point(place)))
  for _ in 0..20 {
    place = at(F64(rng.between(-6, 6) * 15), F64(rng.below(8) * 45))
    expect_first_nearest(hull, place)
  }
}

test "every layout has a true hull, which gives exact owners" (layout: Layout, seed: u32) {
  var rng = random.new(seed)
  regions = layout.regions(edit rng)
  hull = Hull(regions.cells.map(cell => Point(cell.position)))
  if hull.points.size > 2 { expect_empty_circles(hull) }
  for _ in 0..20 { expect_first_nearest(hull, awkward_place(regions, edit rng)) }
}

test "owners are exact among enough sites to have a sample, and a sample of that" {
  var rng = random.new(1)
  regions = divide_among(each(Layout.all).positions(each(3, 40) * thinning, edit rng))
  hull = Hull(regions.cells.map(cell => Point(cell.position)))
  for _ in 0..20 { expect_first_nearest(hull, awkward_place(regions, edit rng)) }
}

fn expect_searchable(hull: Hull, place: Direction) {
  tested claim hull.is_searchable(place)
}

// The claim compares every two sites, so these layouts are smaller.
test "every layout is searchable, as the proof of `nearest` assumes" (layout: Layout, seed: u32) {
  var rng = random.new(seed)
  regions = divide_among(layout.positions(1 + rng.below(14), edit rng))
  hull = Hull(regions.cells.map(cell => Point(cell.position)))
  for _ in 0..3 { expect_searchable(hull, awkward_place(regions, edit rng)) }
}
