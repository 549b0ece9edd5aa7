import math { pi }
import random
import ./helpers/checks { nearest_distance }
import ./helpers/distances { awkward_distances, awkward_reach, degrees, degrees_each, km, radians }
import ./helpers/examples { airports, north_pole, pair, pair_from_three, star_reaches, stars }
import ./helpers/layouts { Layout, awkward_place }
import ./helpers/places { at, divide_among, toward }

test "a site serves the places within its reach, and no others" {
  expect north_pole().server(at(31.0, 0.0), degrees(60.0)) == 0
  expect north_pole().server(at(29.0, 0.0), degrees(60.0)) is none
  expect airports().server(at(48.86, 2.35), km(2000.0)) == 0
  expect airports().server(at(-90.0, 0.0), km(2000.0)) is none
}

test "a reach of zero serves just the sites" {
  reach = radians(each(0.0, -0.0))
  expect pair().server(at(0.0, 0.0), reach) == 0
  expect pair().server(at(0.0, 0.001), reach) is none
}

test "a reach of pi or more serves every place" (layout: Layout, seed: u32) {
  var rng = random.new(seed)
  regions = layout.regions(edit rng)
  place = toward(-regions.cells[0].position.vector())
  for distance in [pi, 4.0, F64.max_value()] {
    expect regions.server(place, radians(distance)) == regions.owner(place)
  }
}

test "a place is served from just its own distance" (layout: Layout, seed: u32) {
  var rng = random.new(seed)
  regions = layout.regions(edit rng)
  place = awkward_place(regions, edit rng)
  distance = place.distance_to(regions.cells[regions.owner(place)].position)
  expect regions.server(place, radians(distance)) == regions.owner(place)
  if distance > 0.0 {
    expect regions.server(place, radians(distance.nextafter(0.0))) is none
  }
}

test "a place isn't left out while any site is within reach of it" (layout: Layout, seed: u32) {
  var rng = random.new(seed)
  regions = layout.regions(edit rng)
  for _ in 0..8 {
    (place, reach) = (awkward_place(regions, edit rng), awkward_reach(regions, edit rng))
    beyond = nearest_distance(regions, place) - reach.radians
    expect if regions.server(place, reach) is none { beyond > -4e-15 } else { beyond <= 0.0 }
  }
}

test "each site serves as far as its own reach" {
  regions = each(pair(), pair_from_three())
  reaches = degrees_each(regions, [20.0, 40.0])
  expect regions.server(at(0.0, 25.0), reaches) is none
  expect regions.server(at(0.0, 55.0), reaches) == 1
  expect stars().server(at(40.0, 0.0), star_reaches()) == 2
}

test "a place isn't served by the cell next door, however far that reaches" {
  reaches = degrees_each(pair(), [50.0, each(70.0, 999.0)])
  expect pair().server(at(55.0, 50.0), reaches) == 1
  expect pair().server(at(55.0, 40.0), reaches) is none
}

test "a place on a border goes by its owner's reach" {
  regions = divide_among([at(30.0, 0.0), at(-30.0, 0.0)])
  expect regions.server(at(0.0, 0.0), degrees_each(regions, [40.0, 20.0])) == 0
  expect regions.server(at(0.0, 0.0), degrees_each(regions, [20.0, 40.0])) is none
}

test "a place is served just if its owner's distance would serve it" (layout: Layout, seed: u32) {
  var rng = random.new(seed)
  regions = layout.regions(edit rng)
  distances = awkward_distances(regions, edit rng)
  reaches = regions.reaches(distances)
  for _ in 0..8 {
    place = awkward_place(regions, edit rng)
    expect regions.server(place, reaches)
      == regions.server(place, radians(distances[regions.owner(place)]))
  }
}

test "one distance for every cell gives the servers of one reach" (layout: Layout, seed: u32) {
  var rng = random.new(seed)
  regions = layout.regions(edit rng)
  reach = awkward_reach(regions, edit rng)
  reaches = regions.reaches(regions.cells.map(_ => reach.radians))
  for _ in 0..regions.cells.size {
    place = awkward_place(regions, edit rng)
    expect regions.server(place, reaches) == regions.server(place, reach)
  }
}
