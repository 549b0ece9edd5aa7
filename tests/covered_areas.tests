import globe { Arc, Areas, Direction, Regions }
import math { pi, tau }
import random
import vectors { Vec3 }
import ./helpers/checks { area_tolerance }
import ./helpers/distances {
  arcsecond, awkward_distances, awkward_reach, change_one_reach, degrees, degrees_each, km, radians,
}
import ./helpers/examples {
  airport_reaches, airports, north_pole, octahedron, pair, pair_from_three, star_reaches, stars,
}
import ./helpers/layouts { Layout }
import ./helpers/places { anywhere, divide_among, ring }

// Each cell's covered area, and then the uncovered one.
fn describe(areas: Areas) -> Text {
  (areas.covered + [areas.uncovered]).map(area => area.to_fixed(7)).join(" ")
}

test "a lone site covers a cap" {
  areas = north_pole().areas_within(degrees(60.0))
  expect areas.covered[0].is_near(pi, 1e-14) and areas.uncovered.is_near(3.0 * pi, 1e-14)
  expect describe(north_pole().areas_within(degrees(150.0))) == "11.7245834 0.8417872"
}

test "two sites cover from nothing to a half each" {
  expect pair().areas_within(radians(0.0)) == Areas { covered: [0.0, 0.0], uncovered: 4.0 * pi }
  expect describe(pair().areas_within(degrees(30.0))).starts_with("0.8417872 0.8417872 ")
  expect describe(pair().areas_within(degrees(60.0))).starts_with("2.8659499 2.8659499 ")
  expect describe(pair().areas_within(degrees(120.0))) == "6.0075425 6.0075425 0.5512856"
  expect pair().areas_within(radians(4.0)) == Areas { covered: [tau, tau], uncovered: 0.0 }
}

test "the six axes leave their corners uncovered at 50 degrees, and nothing at 55" {
  regions = divide_among(octahedron())
  expect describe(regions.areas_within(degrees(50.0))) == "2.0434987 ".repeat(6) + "0.3053787"
  expect regions.areas_within(degrees(55.0))
    == Areas { covered: regions.cells.map(cell => cell.area), uncovered: 0.0 }
}

test "London and Svalbard cover less than the other airports" {
  expect describe(airports().areas_within(km(2000.0)))
    == "0.2860374 0.3070614 0.2860374 " + "0.3070614 ".repeat(4) + "10.4589890"
}

test "a reach of one arcsecond gives six digits" {
  expect stars().areas_within(radians(arcsecond)).covered.map(area => (area * 1e11).to_fixed(5))
    == ["5.94053", "5.94053", "7.38413"]
}

test "two sites each cover as far as their own reach" {
  regions = each(pair(), pair_from_three())
  expect describe(regions.areas_within(degrees_each(regions, [20.0, 40.0])))
    == "0.3789224 1.4699861 10.7174621"
  expect describe(regions.areas_within(degrees_each(regions, [50.0, 70.0])))
    == "2.1941984 3.5159425 6.8562298"
  expect regions.areas_within(regions.reaches([4.0, 5.0]))
    == Areas { covered: [tau, tau], uncovered: 0.0 }
}

test "the poles cover their whole cells, while the other axes leave their corners" {
  regions = divide_among(octahedron())
  areas = regions.areas_within(degrees_each(regions, [55.0, 50.0, 50.0, 50.0, 50.0, 55.0]))
  expect describe(areas) == "2.0943951 " + "2.0434987 ".repeat(4) + "2.0943951 0.2035858"
  expect areas.covered[0] == regions.cells[0].area and areas.covered[5] == regions.cells[5].area
}

test "stars and airports each cover as far as their own reach" {
  [first, second, third] = stars().areas_within(star_reaches()).covered else panic("there are 3")
  expect (first * 1e11).to_fixed(5) == "5.94053" and (second * 1e10).to_fixed(5) == "1.94197"
  expect third == 0.0
  expect describe(airports().areas_within(airport_reaches()))
    == "0.4105873 0.4775675 0.1958421 " + "0.0772401 ".repeat(4) + "11.1734132"
}

// The middle cell is far narrower than the reach, and its width is far below a float's rounding of
// its corners. Doubling a float is exact, so the sites are evenly spaced.
test "a reach of one arcsecond gives six digits for the narrowest of cells" {
  step = 2.0.powi(-each(28, 32, 36, 39))
  sites = [-step, 0.0, step].map(y => Direction.from_vector(1.0, y, 0.0))
  area = divide_among(sites).areas_within(radians(arcsecond)).covered[1]
  expect (area / (2.0 * arcsecond * step)).is_near(1.0, 1e-7)
}

test "sites on a parallel share a cap round the pole" {
  count = each(3, 36, 1000)
  regions = divide_among(ring(89.9999999, count))
  reach = each(0.5, pi / 2.0, 3.0)
  for area in regions.areas_within(radians(reach)).covered {
    expect (area * F64(count)).is_near(tau * (1.0 - reach.cos()), 2e-8)
  }
}

test "areas add up to the sphere, and none is negative" (layout: Layout, seed: u32) {
  var rng = random.new(seed)
  regions = layout.regions(edit rng)
  Areas { covered, uncovered } = regions.areas_within(awkward_reach(regions, edit rng))
  expect uncovered >= 0.0
  for number, area in covered { expect 0.0 <= area <= regions.cells[number].area }
  expect math.exact_sum(covered + [uncovered]).is_near(4.0 * pi, area_tolerance(regions))
}

// No rim is longer than a great circle, so that limits how much a longer reach can add.
test "a longer reach never covers less, nor suddenly more" (layout: Layout, seed: u32) {
  var rng = random.new(seed)
  regions = layout.regions(edit rng)
  reach = awkward_reach(regions, edit rng).radians
  before = regions.areas_within(radians(reach))
  for step in [4e-16, 1e-14, 1e-13, 1e-11, 1e-6, 0.1] {
    after = regions.areas_within(radians(reach + step))
    expect after.uncovered <= before.uncovered + area_tolerance(regions)
    for number, area in after.covered {
      expect -1e-13 <= area - before.covered[number] <= tau * step + 1e-12
    }
  }
}

test "the worst-served place's distance covers each cell's own area" (layout: Layout, seed: u32) {
  var rng = random.new(seed)
  regions = layout.regions(edit rng)
  expect regions.areas_within(radians(regions.worst_served().distance))
    == Areas { covered: regions.cells.map(cell => cell.area), uncovered: 0.0 }
}

// Returns the way that an arc heads as it passes a place.
fn heading(arc: Arc, place: Direction) -> Vec3<F64> {
  axis = match arc {
    :border(border) => border.axis
    :rim(rim) => rim.center
  }

  axis.vector().cross(place.vector())
}

// By the Gauss-Bonnet theorem, it's a full turn less the turns that the outline makes, at its
// joints and along its rims. A small rim's heading is imprecise, and the tolerance allows for that.
test "a covered area is what its outline encloses" (layout: Layout, seed: u32) {
  var rng = random.new(seed)
  regions = layout.regions(edit rng)
  reach = awkward_reach(regions, edit rng)
  if not 0.0 < reach.radians < pi { return }

  for number, area in regions.areas_within(reach).covered {
    arcs = regions.outline_within(number, reach)
    var turns = 0.0
    for index, arc in arcs {
      (from, to) = (heading(arc, arc.end()), heading(arcs[(index + 1) % arcs.size], arc.end()))
      turns += from.cross(to).length().atan2(from.dot(to))
      if arc is :rim(rim) { turns += rim.length / reach.radians.tan() }
    }

    expect area.is_near(tau - turns, 1e-12 + 1e-12 / reach.radians.sin())
  }
}

test "a cell serves its share of random places" {
  var rng = random.new(each(0..3))
  regions = divide_among(each(Layout.scattered, :parallel).positions(6, edit rng))
  reach = radians(each(0.6, 2.0))
  var served = List.filled(7, 0)
  for _ in 0..10_000 {
    served[regions.server(anywhere(edit rng), reach) else 6] += 1
  }

  areas = regions.areas_within(reach)
  for index, area in areas.covered + [areas.uncovered] {
    expect (F64(served[index]) / 10_000.0).is_near(area / (4.0 * pi), 0.02)
  }
}

// The tests of one reach check the geometry, so this compares each cell with those.
test "a cell's covered area is that of its own distance" (layout: Layout, seed: u32) {
  var rng = random.new(seed)
  regions = layout.regions(edit rng)
  distances = awkward_distances(regions, edit rng)
  reaches = regions.reaches(distances)
  areas = regions.areas_within(reaches)
  for cell, distance in distances {
    expect areas.covered[cell] == regions.areas_within(radians(distance)).covered[cell]
  }

  total = math.exact_sum(areas.covered + [areas.uncovered])
  expect areas.uncovered >= 0.0 and total.is_near(4.0 * pi, area_tolerance(regions))
}

test "changing one reach changes no other cell's covered area" (layout: Layout, seed: u32) {
  var rng = random.new(seed)
  regions = layout.regions(edit rng)
  (changed, before, after) = change_one_reach(regions, edit rng)
  (areas_before, areas_after) = (regions.areas_within(before), regions.areas_within(after))
  for cell in 0..regions.cells.size {
    if cell != changed {
      expect areas_after.covered[cell] == areas_before.covered[cell]
    }
  }
}

test "the same distance for every cell gives the areas of one reach" (layout: Layout, seed: u32) {
  var rng = random.new(seed)
  regions = layout.regions(edit rng)
  reach = awkward_reach(regions, edit rng)
  reaches = regions.reaches(regions.cells.map(_ => reach.radians))
  expect regions.areas_within(reaches) == regions.areas_within(reach)
}
