import math { pi }
import random
import ./helpers/checks { nearest_distance }
import ./helpers/distances { earth_radius_km, radians }
import ./helpers/examples { airports, north_pole, octahedron, pair }
import ./helpers/layouts { Layout, awkward_place, on_grid }
import ./helpers/places { anywhere, at, divide_among, near }

test "a lone site serves its opposite worst" (seed: u32) {
  worst = north_pole().worst_served()
  expect worst.place == at(-90.0, 0.0) and worst.owner == 0 and worst.distance == pi

  var rng = random.new(seed)
  for site in [anywhere(edit rng), on_grid(edit rng)] {
    expect divide_among([site]).worst_served().place.vector() == -site.vector()
    expect divide_among([site]).worst_served().distance == pi
  }
}

test "two sites serve the far side of their border worst" {
  worst = pair().worst_served()
  expect worst.place.distance_to(at(0.0, -135.0)) < 1e-15
  expect worst.distance.to_degrees().is_near(135.0, 1e-13)
}

test "two opposite sites serve all of their border worst" {
  worst = divide_among([at(30.0, 10.0), at(-30.0, -170.0)]).worst_served()
  expect worst.distance.is_near(pi / 2.0, 1e-15)
}

test "the worst-served place may be partway along a border that has corners" {
  worst = divide_among([at(0.0, -20.0), at(1.0, 0.0), at(0.0, 20.0)]).worst_served()
  expect worst.place.distance_to(at(0.0, 180.0)) < 1e-15
  expect worst.distance.to_degrees().is_near(160.0, 1e-13)
}

test "the six axes serve a corner worst, and always the same one" {
  regions = divide_among(octahedron())
  worst = regions.worst_served()
  expect regions.cells[worst.owner].corners.has(worst.place)
  expect worst.distance.to_degrees().to_fixed(5) == "54.73561"
  expect worst == divide_among(octahedron()).worst_served()
}

test "the airports serve a place in Antarctica worst" {
  worst = airports().worst_served()
  expect worst.place.latitude().to_fixed(3) == "-68.802"
  expect worst.place.longitude().to_fixed(3) == "45.616"
  expect (worst.distance * earth_radius_km).to_fixed(1) == "7532.2"
}

test "no place is served worse than the worst-served one" (layout: Layout, seed: u32) {
  var rng = random.new(seed)
  regions = layout.regions(edit rng)
  worst = regions.worst_served()
  expect regions.server(worst.place, radians(worst.distance)) == worst.owner
  expect regions.server(worst.place, radians(worst.distance.nextafter(0.0))) is none

  places = regions.cells.flat_map(cell => cell.corners)
    + List.filled_by(20, _ => awkward_place(regions, edit rng))
    + List.filled_by(14, digits => near(worst.place, 10.0.powi(-digits), edit rng))

  for place in places {
    expect nearest_distance(regions, place) <= worst.distance + 3e-14
  }
}
