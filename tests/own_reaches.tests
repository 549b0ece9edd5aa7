// A reach for each cell. The tests of one reach check the geometry, so the generated ones here
// check that each cell gets the answers that its own distance gives as the one reach.

import globe { CellReach, ReachesError, Regions }
import math { pi }
import random
import sim
import tasks
import ./helpers/checks { area_tolerance, neighbor_of }
import ./helpers/distances { awkward_distances, awkward_reach, degrees, degrees_each, radians }
import ./helpers/examples { pair, pair_from_three, star_reaches, stars }
import ./helpers/layouts { Layout, awkward_place }
import ./helpers/places { at, divide_among }

test "distances are refused unless there's one for each cell" {
  distances = List.filled(each(0, 1, 3), each(0.1, -0.1))
  expect pair_from_three().reaches(distances) fails :wrong_count
}

test "the first distance that's negative or isn't finite is named" {
  regions = pair_from_three()
  expect regions.reaches([0.1, each(-0.1, -5e-324)]) fails :negative(1)
  expect regions.reaches([F64.nan(), F64.infinity()]) fails :not_finite(0)
  expect regions.reaches([0.0, each(F64.infinity(), -F64.infinity())]) fails :not_finite(1)
  expect regions.reaches([-0.1, F64.nan()]) fails :negative(0)
}

expect "{ReachesError.wrong_count}" == "there has to be exactly one reach for each cell"
expect "{ReachesError.negative(1)}" == "cell 1: a reach can't be negative"
expect "{ReachesError.not_finite(0)}" == "cell 0: a reach has to be a finite number"

type Call = server | areas | outline | neighbors | journey

// Whether the call panics, though it only asks about cell 0 where it can.
fn Call.is_stopped(self, regions: Regions<Int>, reach: any CellReach) -> Bool {
  place = regions.cells[0].position
  tasks.isolated(() => match self {
    :server => { _ = regions.server(place, reach) }
    :areas => { _ = regions.areas_within(reach) }
    :outline => { _ = regions.outline_within(0, reach) }
    :neighbors => { _ = regions.neighbors_within(reach) }
    :journey => {
      _ = regions.journey_within([place], reach) catch _ { panic("it has no opposites") }
    }
  }) catch stop {
    return stop.reason == :panic
  }

  false
}

test "every call turns away reaches that were made for more cells or for fewer" {
  sites = [at(0.0, 0.0), at(0.0, 90.0), at(90.0, 0.0)]
  (made_for, cells, call) = (each(1..=3), each(1..=3), each(Call.all))
  reaches = divide_among(sites[..made_for]).reaches(List.filled(made_for, 0.5))
  regions = divide_among(sites[..cells])
  sim.allow_panics(3)
  expect call.is_stopped(regions, reaches) == (made_for != cells)
  expect call.is_stopped(regions, Frozen.of(reaches)) == (made_for != cells)
  expect call.is_stopped(regions, Box.of(reaches)) == (made_for != cells)
}

test "each site serves as far as its own reach" {
  regions = each(pair(), pair_from_three())
  reaches = degrees_each(regions, [20.0, 40.0])
  expect regions.server(at(0.0, 25.0), reaches) is none
  expect regions.server(at(0.0, 55.0), reaches) == 1
  expect stars().server(at(40.0, 0.0), star_reaches()) == 2
}

test "a place isn't served by the cell next door, however far that reaches" {
  reaches = degrees_each(pair(), [50.0, each(70.0, 999.0)])
  expect pair().server(at(55.0, 50.0), reaches) == 1
  expect pair().server(at(55.0, 40.0), reaches) is none
}

test "a place on a border goes by its owner's reach" {
  regions = divide_among([at(30.0, 0.0), at(-30.0, 0.0)])
  expect regions.server(at(0.0, 0.0), degrees_each(regions, [40.0, 20.0])) == 0
  expect regions.server(at(0.0, 0.0), degrees_each(regions, [20.0, 40.0])) is none
}

test "an outline has a border that it reaches, whether or not that border's owner serves it" {
  (short, long) = each((0, 1), (1, 0))
  regions = divide_among([0, 1].map(cell => at(if cell == short { 10.0 } else { -10.0 }, 0.0)))
  reaches = degrees_each(regions, [0, 1].map(cell => if cell == short { 5.0 } else { 30.0 }))
  arcs = regions.outline_within(long, reaches).sorted_by(arc => arc.length())
  expect arcs.map(arc => arc.length().to_degrees().to_fixed(5)) == ["56.86341", "107.78267"]
  expect neighbor_of(arcs[0]) == short and arcs[1] is :rim(_)
  expect regions.neighbors_within(reaches) == [[], []]

  // Cell 0 owns the equator.
  is_served = long == 0
  expect regions.server(at(0.0, 0.0), reaches) == if is_served { 0 } else { none }
  expect regions.server(at(-0.000001, 0.0), reaches) == long
  legs = regions.journey_within([at(0.0, -20.0), at(0.0, 20.0)], reaches)
  expect legs.size == 1 and legs[0].cell == 0 and legs[0].is_covered == is_served
}

test "a reach may be kept in a Frozen or a Box" {
  (reach, reaches) = (degrees(40.0), degrees_each(pair(), [20.0, 40.0]))
  expect pair().server(at(0.0, 25.0), Frozen.of(reach)) == 0
  expect pair().server(at(0.0, 25.0), Box.of(reach)) == 0
  expect pair().server(at(0.0, 55.0), Frozen.of(reaches)) == 1
  expect pair().server(at(0.0, 55.0), Box.of(reaches)) == 1
}

test "a place is served just if its owner's distance would serve it" (layout: Layout, seed: u32) {
  var rng = random.new(seed)
  regions = layout.regions(edit rng)
  distances = awkward_distances(regions, edit rng)
  reaches = regions.reaches(distances)
  for _ in 0..8 {
    place = awkward_place(regions, edit rng)
    expect regions.server(place, reaches)
      == regions.server(place, radians(distances[regions.owner(place)]))
  }
}

test "a cell's area and outline are those of its own distance" (layout: Layout, seed: u32) {
  var rng = random.new(seed)
  regions = layout.regions(edit rng)
  distances = awkward_distances(regions, edit rng)
  reaches = regions.reaches(distances)
  areas = regions.areas_within(reaches)
  for cell, distance in distances {
    expect areas.covered[cell] == regions.areas_within(radians(distance)).covered[cell]
    expect regions.outline_within(cell, reaches) == regions.outline_within(cell, radians(distance))
  }

  total = math.exact_sum(areas.covered + [areas.uncovered])
  expect areas.uncovered >= 0.0 and total.is_near(4.0 * pi, area_tolerance(regions))
}

test "cells are neighbors just if each one's outline has the other" (layout: Layout, seed: u32) {
  var rng = random.new(seed)
  regions = layout.regions(edit rng)
  reaches = regions.reaches(awkward_distances(regions, edit rng))
  across = List.filled_by(regions.cells.size, cell => {
    regions.outline_within(cell, reaches).filter_map(arc => neighbor_of(arc))
  })

  for cell, neighbors in regions.neighbors_within(reaches) {
    expect neighbors == regions.cells[cell].neighbors.filter(other => {
      across[cell].has(other) and across[other].has(cell)
    })
  }
}

test "changing one reach changes no other cell's area or outline" (layout: Layout, seed: u32) {
  var rng = random.new(seed)
  regions = layout.regions(edit rng)
  var distances = awkward_distances(regions, edit rng)
  before = regions.reaches(distances)
  changed = rng.below(distances.size)
  distances[changed] = awkward_reach(regions, edit rng).radians
  after = regions.reaches(distances)
  (areas_before, areas_after) = (regions.areas_within(before), regions.areas_within(after))
  for cell in 0..distances.size {
    if cell == changed { continue }
    expect areas_after.covered[cell] == areas_before.covered[cell]
    expect regions.outline_within(cell, after) == regions.outline_within(cell, before)
  }
}

test "the same distance for every cell gives the answers of one reach" (layout: Layout, seed: u32) {
  var rng = random.new(seed)
  regions = layout.regions(edit rng)
  reach = awkward_reach(regions, edit rng)
  reaches = regions.reaches(regions.cells.map(_ => reach.radians))
  expect regions.areas_within(reaches) == regions.areas_within(reach)
  expect regions.neighbors_within(reaches) == regions.neighbors_within(reach)
  for cell in 0..regions.cells.size {
    place = awkward_place(regions, edit rng)
    expect regions.server(place, reaches) == regions.server(place, reach)
    expect regions.outline_within(cell, reaches) == regions.outline_within(cell, reach)
  }
}
