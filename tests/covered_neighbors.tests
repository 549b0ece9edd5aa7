import math { pi }
import random
import ./helpers/checks { neighbor_of }
import ./helpers/distances {
  arcsecond, awkward_distances, awkward_reach, degrees, degrees_each, km, radians,
}
import ./helpers/examples {
  airport_reaches, airports, north_pole, octahedron, pair, pair_from_three, star_reaches, stars,
}
import ./helpers/layouts { Layout }
import ./helpers/places { at, divide_among }

test "a lone cell has no neighbor within any reach" {
  expect north_pole().neighbors_within(radians(each(0.0, 1.0, 4.0))) == [[]]
}

test "two cells are neighbors within a reach that passes their border" {
  expect pair().neighbors_within(degrees(each(0.0, 30.0, 44.99999999999))) == [[], []]
  expect pair().neighbors_within(degrees(each(45.00000000001, 60.0, 120.0, 999.0))) == [[1], [0]]
}

test "the six axes have all their neighbors within 50 degrees" {
  regions = divide_among(octahedron())
  expect regions.neighbors_within(degrees(50.0)) == regions.cells.map(cell => cell.neighbors)
}

test "only the close stars, and the close airports, are neighbors within reach" {
  expect stars().neighbors_within(radians(arcsecond)) == [[1], [0], []]
  expect airports().neighbors_within(km(2000.0)) == [[2], [], [0], [], [], [], []]
}

test "cells with their own reaches are neighbors if both pass their border" {
  regions = each(pair(), pair_from_three())
  expect regions.neighbors_within(degrees_each(regions, [20.0, 40.0])) == [[], []]
  expect regions.neighbors_within(degrees_each(regions, [50.0, 70.0])) == [[1], [0]]
}

test "cells aren't neighbors within reach if only one passes their border" {
  (short, long) = (each(0.0, 20.0, 44.99999999999), each(50.0, 999.0))
  expect pair().neighbors_within(degrees_each(pair(), [short, long])) == [[], []]
  expect pair().neighbors_within(degrees_each(pair(), [long, short])) == [[], []]
}

test "the axes, stars and airports keep their neighbors within their own reaches" {
  regions = divide_among(octahedron())
  expect regions.neighbors_within(degrees_each(regions, [55.0, 50.0, 50.0, 50.0, 50.0, 55.0]))
    == regions.cells.map(cell => cell.neighbors)
  expect stars().neighbors_within(star_reaches()) == [[1], [0], []]
  expect airports().neighbors_within(airport_reaches()) == [[2], [], [0], [], [], [], []]
}

// The first and last are 20° from their midpoint, but it's in the middle cell.
test "cells aren't neighbors within reach while their border is beyond it" {
  regions = divide_among([at(0.0, -20.0), at(1.0, 0.0), at(0.0, 20.0)])
  expect regions.neighbors_within(degrees(45.0)) == [[1], [0, 2], [1]]
  expect regions.neighbors_within(degrees(150.0)) == [[1, 2], [0, 2], [0, 1]]
}

test "cells that a reach brings together only at a corner aren't neighbors within it" {
  regions = divide_among([at(0.0, -20.0), at(10.0, 0.0), at(0.0, 20.0)])
  corner = regions.cells[0].corners.map(each => each.distance_to(at(0.0, -20.0))).min() else pi
  expect regions.neighbors_within(radians(corner)) == [[1], [0, 2], [1]]
}

test "a neighbor is within reach if some of the border is" (layout: Layout, seed: u32) {
  var rng = random.new(seed)
  regions = layout.regions(edit rng)
  reach = awkward_reach(regions, edit rng)
  within = regions.neighbors_within(reach)
  for number, cell in regions.cells {
    expect within[number] == cell.neighbors.filter(other => within[other].has(number))
    for border in regions.borders(number) {
      if within[number].has(border.neighbor) { continue }
      for step in 0..=8 {
        expect border.point_at(F64(step) / 8.0).distance_to(cell.position) > reach.radians - 3e-14
      }
    }
  }
}

test "cells are neighbors just if each one's outline has the other" (layout: Layout, seed: u32) {
  var rng = random.new(seed)
  regions = layout.regions(edit rng)
  reaches = regions.reaches(awkward_distances(regions, edit rng))
  across = List.filled_by(regions.cells.size, cell => {
    regions.outline_within(cell, reaches).filter_map(arc => neighbor_of(arc))
  })

  for cell, neighbors in regions.neighbors_within(reaches) {
    expect neighbors == regions.cells[cell].neighbors.filter(other => {
      across[cell].has(other) and across[other].has(cell)
    })
  }
}

test "one distance for every cell gives the neighbors of one reach" (layout: Layout, seed: u32) {
  var rng = random.new(seed)
  regions = layout.regions(edit rng)
  reach = awkward_reach(regions, edit rng)
  reaches = regions.reaches(regions.cells.map(_ => reach.radians))
  expect regions.neighbors_within(reaches) == regions.neighbors_within(reach)
}
