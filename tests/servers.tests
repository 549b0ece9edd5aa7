import globe { Reach, ReachError }
import math { pi }
import random
import ./helpers/checks { nearest_distance }
import ./helpers/distances { awkward_reach, degrees, km, radians }
import ./helpers/examples { airports, north_pole, pair }
import ./helpers/layouts { Layout, awkward_place }
import ./helpers/places { at, toward }

test "a reach that's negative or isn't finite is refused" {
  expect Reach.from_radians(each(-0.1, -5e-324)) fails :negative
  expect Reach.from_radians(each(F64.infinity(), -F64.infinity(), F64.nan())) fails :not_finite
}

expect "{ReachError.negative}" == "a reach can't be negative"
expect "{ReachError.not_finite}" == "a reach has to be a finite number"

test "a site serves the places within its reach, and no others" {
  expect north_pole().server(at(31.0, 0.0), degrees(60.0)) == 0
  expect north_pole().server(at(29.0, 0.0), degrees(60.0)) is none
  expect airports().server(at(48.86, 2.35), km(2000.0)) == 0
  expect airports().server(at(-90.0, 0.0), km(2000.0)) is none
}

test "a reach of zero serves just the sites" {
  reach = radians(each(0.0, -0.0))
  expect pair().server(at(0.0, 0.0), reach) == 0
  expect pair().server(at(0.0, 0.001), reach) is none
}

test "a reach of pi or more serves every place" (layout: Layout, seed: u32) {
  var rng = random.new(seed)
  regions = layout.regions(edit rng)
  place = toward(-regions.cells[0].position.vector())
  for distance in [pi, 4.0, F64.max_value()] {
    expect regions.server(place, radians(distance)) == regions.owner(place)
  }
}

test "a place is served from just its own distance" (layout: Layout, seed: u32) {
  var rng = random.new(seed)
  regions = layout.regions(edit rng)
  place = awkward_place(regions, edit rng)
  distance = place.distance_to(regions.cells[regions.owner(place)].position)
  expect regions.server(place, radians(distance)) == regions.owner(place)
  if distance > 0.0 {
    expect regions.server(place, radians(distance.nextafter(0.0))) is none
  }
}

test "a place isn't left out while any site is within reach of it" (layout: Layout, seed: u32) {
  var rng = random.new(seed)
  regions = layout.regions(edit rng)
  for _ in 0..8 {
    (place, reach) = (awkward_place(regions, edit rng), awkward_reach(regions, edit rng))
    beyond = nearest_distance(regions, place) - reach.radians
    expect if regions.server(place, reach) is none { beyond > -4e-15 } else { beyond <= 0.0 }
  }
}
