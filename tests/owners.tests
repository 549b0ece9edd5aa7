import random
import ./helpers/checks { is_within }
import ./helpers/layouts { Layout, among }
import ./helpers/places { at, divide_among, ring }

test "one site owns everything" {
  expect divide_among([at(10.0, 20.0)]).owner(each(at(10.0, 20.0), at(-10.0, -160.0))) == 0
}

test "the nearest site may be over the pole or the date line" {
  regions = divide_among([at(80.0, 0.0), at(88.0, 180.0), at(0.0, 170.0), at(0.0, -179.0)])
  expect regions.owner(at(87.0, 0.0)) == 1
  expect regions.owner(at(0.0, 179.0)) == 3
}

test "a border belongs to the site that was listed first, and nothing beyond it does" {
  (north, south) = (at(25.0, 40.0), at(-25.0, 40.0))
  longitude = each(40.0, 0.0, -140.0)
  expect divide_among([north, south]).owner(at(0.0, longitude)) == 0
  expect divide_among([south, north]).owner(at(0.0, longitude)) == 0
  expect divide_among([north, south]).owner(at(-1e-15, longitude)) == 1
}

test "the prime meridian is an exact tie between mirror images" {
  (latitude, longitude) = (each(0.0, 33.3, -45.0), each(0.1, 20.0, 45.0, 135.0))
  (east, west) = (at(latitude, longitude), at(latitude, -longitude))
  place = at(each(0.0, 71.9), each(0.0, 180.0))
  expect divide_among([east, west]).owner(place) == 0
  expect divide_among([west, east]).owner(place) == 0
}

// README.md gives this example.
test "rounding can settle what would have been a tie" {
  expect divide_among([at(0.0, 10.0), at(0.0, 30.0)]).owner(at(0.0, 20.0)) == 1
  expect divide_among([at(0.0, 30.0), at(0.0, 10.0)]).owner(at(0.0, 20.0)) == 0
}

test "rounding never gives a place to a site that's 4e-15 radians farther" {
  // A step toward one site is also a step away from the other.
  step = 2e-15.to_degrees()
  for middle in -89..=89 {
    for degrees in 1..=10 {
      (halfway, offset) = (F64(middle), F64(degrees))
      regions = divide_among([at(0.0, halfway - offset), at(0.0, halfway + offset)])
      expect regions.owner(at(0.0, halfway - step)) == 0
      expect regions.owner(at(0.0, halfway + step)) == 1
    }
  }
}

test "a corner belongs to the first of all the sites that meet there" (seed: u32) {
  var rng = random.new(seed), sites = ring(50.0, 12)
  rng.shuffle(edit sites)
  expect divide_among([at(-20.0, 0.0)] + sites).owner(at(90.0, 0.0)) == 1
  expect divide_among(sites).owner(at(-90.0, 0.0)) == 0
}

test "sites on two meridians own the right places at and beside the poles of both" {
  regions = divide_among([20.0, 60.0].flat_map(longitude => {
    [-60.0, -20.0, 20.0, 60.0].map(latitude => at(latitude, longitude))
  }))

  expect regions.owner(at(0.0, 150.0)) == 4 and regions.owner(at(1.0, 150.0)) == 7
  expect regions.owner(at(0.0, -70.0)) == 0 and regions.owner(at(1.0, -70.0)) == 3
  expect regions.owner(at(0.0, 110.0)) == 5 and regions.owner(at(0.0, -30.0)) == 1
  expect regions.owner(at(90.0, 0.0)) == 3 and regions.owner(at(-90.0, 0.0)) == 0
}

test "a place's owner is its nearest site" (layout: Layout, seed: u32) {
  var rng = random.new(seed)
  regions = layout.regions(edit rng)
  for number, cell in regions.cells { expect regions.owner(cell.position) == number }
  for _ in 0..30 {
    place = among(regions, edit rng)
    expect is_within(regions, regions.owner(place), place, 2e-15)
  }
}
