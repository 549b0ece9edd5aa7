import globe { Arc, Direction, Reach, Regions }
import math { pi, tau }
import random
import ./helpers/checks { is_within, neighbor_of }
import ./helpers/distances {
  arcsecond, awkward_distances, awkward_reach, change_one_reach, degrees, degrees_each,
  earth_radius_km, km, radians,
}
import ./helpers/examples {
  airports, north_pole, octahedron, pair, pair_from_three, star_reaches, stars,
}
import ./helpers/layouts { Layout }
import ./helpers/panics { is_stopped }
import ./helpers/places { at, divide_among }

// Names each arc, with its length in degrees.
fn describe(arcs: [Arc]) -> List<Text> {
  arcs.map(arc => {
    kind = if arc is :border(border) { "border {border.neighbor}" } else { "rim" }
    "{kind}: {arc.length().to_degrees().to_fixed(5)}"
  })
}

fn border_arcs(regions: Regions<Int>, cell: Size) -> List<Arc> {
  regions.borders(cell).map(border => Arc.border(border))
}

test "a lone site at the North Pole has a whole circle of rim that runs east" {
  (reach, latitude, length) = each((60.0, 30.0, "311.76915"), (150.0, -60.0, "180.00000"))
  arcs = north_pole().outline_within(0, degrees(reach))
  expect describe(arcs) == ["rim: {length}"]
  for fraction in [0.0, 0.1, 0.25, 0.5, 0.9, 1.0] {
    expected = at(latitude, arcs[0].start().longitude() + 360.0 * fraction)
    expect arcs[0].point_at(fraction).distance_to(expected) < 2e-15
  }
}

test "a lone cell has a rim until it's wholly covered" {
  expect north_pole().outline_within(0, radians(pi.nextafter(0.0))).size == 1
  expect north_pole().outline_within(0, radians(each(pi, 4.0))).is_empty()
}

test "two cells' outlines go from nothing to their whole border" {
  cell = each(0, 1)
  regions = pair()
  expect regions.outline_within(cell, radians(0.0)).is_empty()
  expect describe(regions.outline_within(cell, degrees(30.0))) == ["rim: 180.00000"]
  expect describe(regions.outline_within(cell, degrees(60.0)))
    == ["border {1 - cell}: 90.00000", "rim: 216.96429"]
  expect describe(regions.outline_within(cell, degrees(120.0)))
    == ["border {1 - cell}: 270.00000", "rim: 94.80486"]
  expect regions.outline_within(cell, radians(4.0)) == border_arcs(regions, cell)
}

test "a covered stretch of border has its cell on the left, and may pass both poles" {
  short = pair().outline_within(0, degrees(60.0))[0]
  expect short.start().distance_to(at(-45.0, 45.0)) < 2e-15
  expect short.end().distance_to(at(45.0, 45.0)) < 2e-15

  long = pair().outline_within(0, degrees(120.0))[0]
  expect long.point_at(1.0 / 6.0).distance_to(at(-90.0, 0.0)) < 2e-15
  expect long.point_at(5.0 / 6.0).distance_to(at(90.0, 0.0)) < 2e-15
}

test "a rim that barely crosses a border goes nearly all the way round" {
  [border, rim] = pair().outline_within(0, radians(pi / 4.0 + each(1e-15, 1e-13, 1e-11)))
    else panic("it has two arcs")

  expect border.length() < 1e-5 and rim.length().is_near(tau * 0.5.sqrt(), 1e-5)
}

test "the six axes have borders and rims by turns, until their corners are covered" {
  (regions, cell) = (divide_among(octahedron()), each(0..6))
  expect describe(regions.outline_within(cell, degrees(50.0)))
    == regions.borders(cell)
      .flat_map(border => { ["border {border.neighbor}: 49.25424", "rim: 18.45426"] })

  expect regions.outline_within(cell, degrees(55.0)) == border_arcs(regions, cell)
}

test "close stars and close airports share some border" {
  star = stars().outline_within(each(0, 1), radians(arcsecond))
  expect star.size == 2 and (star[0].length() / arcsecond).to_fixed(5) == "1.73205"

  airport = airports().outline_within(each(0, 2), km(2000.0))
  expect airport.size == 2 and (airport[0].length() * earth_radius_km).to_fixed(1) == "2618.0"
}

test "a border can leave the reach and come back" {
  regions = divide_among([at(0.0, -20.0), at(5.0, 0.0), at(0.0, 20.0)])
  arcs = regions.outline_within(0, degrees(155.0))
  expect arcs.count(arc => arc is :border(border) and border.neighbor == 2) == 2
  expect_valid_outlines(regions, degrees(155.0))
}

test "two opposite sites have a rim until it reaches their border" {
  regions = divide_among([at(30.0, 10.0), at(-30.0, -170.0)])
  expect describe(regions.outline_within(0, radians(pi / 2.0 - 1e-13))) == ["rim: 360.00000"]
  expect regions.outline_within(0, degrees(90.0)) == border_arcs(regions, 0)
}

test "the least of reaches still has a rim" {
  [rim] = pair().outline_within(0, radians(each(5e-324, 1e-200, 1e-17))) else panic("there's one")
  expect rim.length() > 0.0 and rim.point_at(0.3).distance_to(at(0.0, 0.0)) < 1e-15
}

test "a cell or a fraction that's out of range stops the program" {
  (regions, reach) = (pair(), degrees(30.0))
  [:rim(rim)] = regions.outline_within(0, reach) else panic("it has just a rim")
  expect is_stopped(() => { _ = regions.outline_within(2, reach) })
  expect is_stopped(() => { _ = rim.point_at(-1.5) })
  expect is_stopped(() => { _ = Arc.rim(rim).point_at(-1.5) })
}

test "each cell's rim is at its own distance" {
  regions = each(pair(), pair_from_three())
  reaches = degrees_each(regions, [20.0, 40.0])
  expect describe(regions.outline_within(0, reaches)) == ["rim: 123.12725"]
  expect describe(regions.outline_within(1, reaches)) == ["rim: 231.40354"]
}

test "each cell has as much of a border as it reaches itself" {
  (cell, expected, latitude) = each(
    (0, "border 1: 49.25424, rim: 225.28626", -24.62712),
    (1, "border 0: 122.14670, rim: 209.25869", 61.07335),
  )

  arcs = pair().outline_within(cell, degrees_each(pair(), [50.0, 70.0]))
  expect describe(arcs).join(", ") == expected
  expect arcs[0].start().distance_to(at(latitude, 45.0)).to_degrees() < 5e-6
  expect arcs[0].end().distance_to(at(-latitude, 45.0)).to_degrees() < 5e-6
}

test "the poles have just their borders, while the other axes have rims too" {
  (regions, cell) = (divide_among(octahedron()), each(0..6))
  arcs = regions.outline_within(cell, degrees_each(regions, [55.0, 50.0, 50.0, 50.0, 50.0, 55.0]))
  expect if cell is 0 | 5 { arcs == border_arcs(regions, cell) } else { arcs.size == 8 }
}

test "a star with a longer reach has more border, and one with none has no arcs" {
  (cell, length) = each((0, "1.73205"), (1, "3.87298"))
  [:border(border), :rim(_)] = stars().outline_within(cell, star_reaches()) else panic("it has two")
  expect (border.length / arcsecond).to_fixed(5) == length
  expect stars().outline_within(2, star_reaches()).is_empty()
}

test "an outline has a border that it reaches, whether or not that border's owner serves it" {
  (short, long) = each((0, 1), (1, 0))
  regions = divide_among([0, 1].map(cell => at(if cell == short { 10.0 } else { -10.0 }, 0.0)))
  reaches = degrees_each(regions, [0, 1].map(cell => if cell == short { 5.0 } else { 30.0 }))
  arcs = regions.outline_within(long, reaches).sorted_by(arc => arc.length())
  expect arcs.map(arc => arc.length().to_degrees().to_fixed(5)) == ["56.86341", "107.78267"]
  expect neighbor_of(arcs[0]) == short and arcs[1] is :rim(_)
  expect regions.neighbors_within(reaches) == [[], []]

  // Cell 0 owns the equator.
  is_served = long == 0
  expect regions.server(at(0.0, 0.0), reaches) == if is_served { 0 } else { none }
  expect regions.server(at(-0.000001, 0.0), reaches) == long
  legs = regions.journey_within([at(0.0, -20.0), at(0.0, 20.0)], reaches)
  expect legs.size == 1 and legs[0].cell == 0 and legs[0].is_covered == is_served
}

fn expect_valid_outlines(regions: Regions<Int>, reach: Reach) {
  if reach.radians == 0.0 { return }

  within = regions.neighbors_within(reach)
  for number, cell in regions.cells {
    arcs = regions.outline_within(number, reach)
    var across = Set<Size>()
    for index, arc in arcs {
      next = arcs[(index + 1) % arcs.size]
      expect arc.end() == next.start() and arc.length() > 0.0
      expect arc.point_at(1.0 - 1e-16).distance_to(arc.end()) < 1e-13

      // Each arc is a whole stretch, so the next one is of something else.
      expect arcs.size == 1 or neighbor_of(arc) != neighbor_of(next)
      for step in 0..=8 {
        place = arc.point_at(F64(step) / 8.0)
        beyond = place.distance_to(cell.position) - reach.radians
        expect is_within(regions, number, place, 1e-13) and beyond < 5e-14
        if arc is :border(border) {
          expect is_within(regions, border.neighbor, place, 1e-13)
          across.add(border.neighbor)
        } else {
          expect beyond > -5e-14
        }
      }
    }

    expect across.keys().sorted() == within[number]
  }
}

test "an outline is closed, covered, and on its cell's borders or its rim" (
  layout: Layout,
  seed: u32,
) {
  var rng = random.new(seed)
  regions = layout.regions(edit rng)
  expect_valid_outlines(regions, awkward_reach(regions, edit rng))
}

test "equal fractions of a rim are equally long" (layout: Layout, seed: u32) {
  var rng = random.new(seed)
  regions = layout.regions(edit rng)
  reach = awkward_reach(regions, edit rng)
  for arc in regions.outline_within(rng.below(regions.cells.size), reach) {
    :rim(rim) = arc else continue
    (from, share) = (rng.float() / 2.0, rng.float() / 2.0)
    chord = rim.point_at(from).vector() - rim.point_at(from + share).vector()
    radius = reach.radians.sin()
    expect chord.length().is_near(2.0 * radius * (share * rim.length / radius / 2.0).sin(), 1e-13)
  }
}

test "the worst-served place's distance is the least reach that leaves no rim" (
  layout: Layout,
  seed: u32,
) {
  var rng = random.new(seed)
  regions = layout.regions(edit rng)
  worst = regions.worst_served()
  for cell in 0..regions.cells.size {
    expect regions.outline_within(cell, radians(worst.distance)) == border_arcs(regions, cell)
  }

  expect regions.outline_within(worst.owner, radians(worst.distance - 1e-13))
    != border_arcs(regions, worst.owner)
}

// The tests of one reach check the geometry, so this compares each cell with those.
test "a cell's outline is that of its own distance" (layout: Layout, seed: u32) {
  var rng = random.new(seed)
  regions = layout.regions(edit rng)
  distances = awkward_distances(regions, edit rng)
  reaches = regions.reaches(distances)
  for cell, distance in distances {
    expect regions.outline_within(cell, reaches) == regions.outline_within(cell, radians(distance))
  }
}

test "changing one reach changes no other cell's outline" (layout: Layout, seed: u32) {
  var rng = random.new(seed)
  regions = layout.regions(edit rng)
  (changed, before, after) = change_one_reach(regions, edit rng)
  for cell in 0..regions.cells.size {
    if cell == changed { continue }
    expect regions.outline_within(cell, after) == regions.outline_within(cell, before)
  }
}

test "one distance for every cell gives the outlines of one reach" (layout: Layout, seed: u32) {
  var rng = random.new(seed)
  regions = layout.regions(edit rng)
  reach = awkward_reach(regions, edit rng)
  reaches = regions.reaches(regions.cells.map(_ => reach.radians))
  for cell in 0..regions.cells.size {
    expect regions.outline_within(cell, reaches) == regions.outline_within(cell, reach)
  }
}
