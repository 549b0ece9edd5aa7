import random
import ../point { Point }
import /tests/helpers/layouts { Layout, awkward_place }
import /tests/helpers/places { at, divide_among, ring }

// Only whole numbers can tell a tie from a near miss, so the search here uses nothing else.
fn expect_first_nearest(locator: Locator, place: Direction) {
  target = place.exact().vector
  sites = locator.hull.points.map(site => site.direction.exact())
  var best = 0
  for index, site in sites {
    if target.dot(sites[best].chord_to(site)).sign() > 0 { best = index }
  }

  expect locator.nearest(place) == best
}

test "the walk finds the first of the nearest sites" (seed: u32) {
  var rng = random.new(seed)
  grid = [-60.0, -30.0, 0.0, 30.0, 60.0].flat_map(latitude => ring(latitude, 8))
  locator = Locator(Hull(rng.sample(grid, 1 + rng.below(grid.size)).map(place => Point(place))))
  for _ in 0..20 {
    place = at(F64(rng.between(-6, 6) * 15), F64(rng.below(8) * 45))
    expect_first_nearest(locator, place)
  }
}

test "every layout has exact owners" (layout: Layout, seed: u32) {
  var rng = random.new(seed)
  regions = layout.regions(edit rng)
  locator = Locator(Hull(regions.cells.map(cell => Point(cell.position))))
  for _ in 0..20 {
    expect_first_nearest(locator, awkward_place(regions, edit rng))
  }
}

test "owners are exact among enough sites to have a sample, and a sample of that" {
  var rng = random.new(1)
  regions = divide_among(each(Layout.all).positions(each(3, 40) * sample.thinning, edit rng))
  locator = Locator(Hull(regions.cells.map(cell => Point(cell.position))))
  for _ in 0..20 {
    expect_first_nearest(locator, awkward_place(regions, edit rng))
  }
}

fn expect_searchable(hull: Hull, place: Direction) {
  tested claim is_searchable(hull, place)
}

// The claim compares every two sites, so these layouts are smaller.
test "every layout is searchable, as the proof of `nearest` assumes" (layout: Layout, seed: u32) {
  var rng = random.new(seed)
  regions = divide_among(layout.positions(1 + rng.below(14), edit rng))
  hull = Hull(regions.cells.map(cell => Point(cell.position)))
  for _ in 0..3 { expect_searchable(hull, awkward_place(regions, edit rng)) }
}
