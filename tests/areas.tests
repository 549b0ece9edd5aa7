import math { pi }
import random
import ./helpers/examples { octahedron }
import ./helpers/layouts { Layout }
import ./helpers/places { anywhere, at, divide_among }

test "one cell is the whole sphere, and two are halves" {
  expect divide_among([at(1.0, 2.0)]).cells[0].area == 4.0 * pi
  expect divide_among([at(1.0, 2.0), at(1.0, 2.001)]).cells.all(cell => cell.area == 2.0 * pi)
}

test "each of the six axes has a sixth" {
  expect divide_among(octahedron()).cells.all(cell => cell.area.is_near(4.0 * pi / 6.0, 1e-14))
}

test "a site on a circle has its share of the longitudes" {
  latitude = each(0.0, -55.0, 89.99999999)
  regions = divide_among([0.0, 10.0, 40.0, 180.0].map(longitude => at(latitude, longitude)))
  for number, degrees in [95.0, 20.0, 85.0, 160.0] {
    expect regions.cells[number].area.is_near(4.0 * pi * degrees / 360.0, 1e-14)
  }
}

test "a small cell's area keeps its precision" {
  step = each(1e-3, 1e-6, 1e-8)
  regions = divide_among(List.filled_by(9, index => {
    at(60.0 + F64(index / 3 - 1) * step, 20.0 + F64(index % 3 - 1) * step)
  }))

  // At 60° a degree of longitude is half as long as a degree of latitude.
  expected = step.to_radians().powi(2) / 2.0
  expect (regions.cells[4].area / expected).is_near(1.0, 1e-5)
}

test "a square cell of any size has the area that trigonometry gives" {
  degrees = each(80.0, 70.0, 10.0, 1.0, 0.1, 0.01, 1e-3)
  regions = divide_among([
    at(0.0, 0.0),
    at(degrees, 0.0),
    at(-degrees, 0.0),
    at(0.0, degrees),
    at(0.0, -degrees),
  ])
  expected = 4.0 * (degrees / 2.0).to_radians().sin().powi(2).asin()
  expect (regions.cells[0].area / expected).is_near(1.0, 1e-12)
}

test "areas are positive, and add up to the sphere" (layout: Layout, seed: u32) {
  var rng = random.new(seed)
  areas = layout.regions(edit rng).cells.map(cell => cell.area)
  expect areas.all(area => area > 0.0)
  expect math.exact_sum(areas).is_near(4.0 * pi, 1e-12)
}

// By Girard's theorem, it's a full turn less the turns that the outline makes at its corners.
test "a cell's area is what its borders enclose" (layout: Layout, seed: u32) {
  var rng = random.new(seed)
  regions = layout.regions(edit rng)
  if regions.cells.size == 1 { return }
  for number, cell in regions.cells {
    axes = regions.borders(number).map(border => border.axis)
    turns =
      List.filled_by(axes.size, index => axes[index].distance_to(axes[(index + 1) % axes.size]))
    expect cell.area.is_near(2.0 * pi - math.exact_sum(turns), 1e-12)
  }
}

test "a cell owns its share of random places" {
  var rng = random.new(1)
  regions = divide_among(Layout.scattered.positions(8, edit rng))
  var owned = List.filled(8, 0)
  for _ in 0..20_000 { owned[regions.owner(anywhere(edit rng))] += 1 }
  for number, cell in regions.cells {
    expect (F64(owned[number]) / 20_000.0).is_near(cell.area / (4.0 * pi), 0.01)
  }
}
