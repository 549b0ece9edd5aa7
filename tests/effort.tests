// How much work a call does. These count steps, so that they don't depend on the machine.

import globe { Direction, Leg, Regions }
import math { tau }
import random { Rng }
import /src/exact { Vector }
import /src/point { Point, Target }
import ./helpers/places { anywhere, at, divide_among, near, on_circle, ring }

fn expect_quick_owners(regions: Regions<Int>, places: [Direction]) {
  tested claim Target.side_of_border.calls.size <= 300 * places.size

  for place in places { _ = regions.owner(place) }
}

test "an owner is found without walking round an oval of sites" {
  var rng = random.new(1)
  regions = divide_among(List.filled_by(4000, index => {
    turn = tau * F64(index) / 4000.0
    at(20.0 * turn.sin(), 40.0 * turn.cos())
  }))

  expect_quick_owners(regions, List.filled_by(40, _ => anywhere(edit rng)))
}

// No cell in these has many neighbors, so a search has no reason to compare many sites.
type Shape = scattered | oval | wavy_ring | parallels | meridians

fn Shape.regions(self, count: Size, edit rng: Rng) -> Regions<Int> {
  (size, rows, east) = (5.0 + 35.0 * rng.float(), 3 + rng.below(4), 360.0 * rng.float())
  divide_among(List.filled_by(count, index => {
    (share, row) = (F64(index) / F64(count), F64(index % rows) / F64(rows))
    match self {
      :scattered => anywhere(edit rng)
      :oval => at(size * (tau * share).sin(), east + 2.0 * size * (tau * share).cos())
      :wavy_ring => at(size * (F64(rows) * tau * share).sin(), east + 360.0 * share)
      :parallels => at(140.0 * row - 70.0, east + 360.0 * share)
      :meridians => at(180.0 * share - 90.0, east + 360.0 * row)
    }
  }))
}

test "an owner takes few comparisons, whatever shape the sites make" {
  var rng = random.new(each(0..3))
  regions = each(Shape.all).regions(4000, edit rng)
  expect_quick_owners(regions, List.filled_by(40, _ => anywhere(edit rng)))
}

test "the owner of a ring's pole is found without going round the ring" {
  regions = divide_among(ring(0.0, 4000))
  expect_quick_owners(regions, [at(90.0, 0.0), at(-90.0, 77.0)])
}

// Rounding keeps sites on each of these, so all of their cells meet at its poles.
type Circle = equator | parallel | half_meridian | whole_meridian

// Returns sites on all or part of the circle, and one of its poles.
fn Circle.sites_and_pole(self, count: Size, edit rng: Rng) -> (List<Direction>, Direction) {
  (north, east) = (160.0 * rng.float() - 80.0, F64(rng.below(48)) * 7.5)
  span = if rng.chance(0.5) { 1.0 } else { 0.1 + 0.9 * rng.float() }
  sites = List.filled_by(count, index => {
    share = span * F64(index) / F64(count - 1)
    match self {
      :equator => at(0.0, east + 360.0 * share)
      :parallel => at(north, east + 360.0 * share)
      :half_meridian => at(180.0 * share - 90.0, east)
      :whole_meridian => at(180.0 * share - 90.0, east + 180.0 * F64(index % 2))
    }
  })

  side = if rng.chance(0.5) { 90.0 } else { -90.0 }
  (sites, if self is :equator | :parallel { at(side, east) } else { at(0.0, east + side) })
}

test "a place where many cells meet takes few comparisons, and goes to the first" {
  var rng = random.new(each(0..6))
  (circle, pole) = each(Circle.all).sites_and_pole(500, edit rng)
  beyond = pole.distance_to(circle[0]) + 0.01
  others = List.filled_by(each(0, 2, 200), _ => anywhere(edit rng))
  var positions = others.filter(other => pole.distance_to(other) > beyond) + circle
  if rng.chance(0.5) { rng.shuffle(edit positions) }

  regions = divide_among(positions)
  expect_quick_owners(regions, [pole])
  expect regions.owner(pole) == first_nearest(regions, pole)
}

// Tries every cell. Rounding can break the tie, as it does at the poles of longitude 45.
fn first_nearest(regions: Regions<Int>, place: Direction) -> Size {
  points = regions.cells.map(cell => Point(cell.position))
  var best: Size = 0
  for cell, rival in points {
    if Target(place).side_of_border(points[best], rival) == :outside { best = cell }
  }

  best
}

// Near a tie, most of the work is in whole numbers, so this counts their products too.
fn expect_quick_near_tie(regions: Regions<Int>, place: Direction) -> Size {
  tested claim Target.side_of_border.calls.size + Vector.dot.calls.size <= 2500

  regions.owner(place)
}

// Rounding puts the first site a hair off the others' circle, so the hull joins it to them all.
test "an owner is found without trying every cell that its own only touches" {
  line = List.filled_by(4000, index => at(F64(index) / 25.0 - 80.0, 20.1))
  regions = divide_among([at(0.0, -159.9)] + line)
  expect regions.cells.all(cell => cell.neighbors.size == 2)
  expect expect_quick_near_tie(regions, at(0.0, each(-69.9, -120.0))) == 0
}

test "places by a ring's pole take little work, though rounding moves sites off the ring" {
  var rng = random.new(each(0..2))
  (circle, pole) = each(Circle.all).sites_and_pole(2000, edit rng)
  var positions = copy circle
  for _ in 0..each(1, 4, 2000) {
    moved = rng.below(circle.size)
    positions[moved] = near(circle[moved], 2e-16, edit rng)
  }

  regions = divide_among(positions)
  for spread in [1e-16, 1e-15, 1e-13, 1e-9] {
    place = near(pole, spread, edit rng)
    expect expect_quick_near_tie(regions, place) == first_nearest(regions, place)
  }
}

// Whole numbers take about a hundred times as long as floats.
fn expect_few_whole_numbers(regions: Regions<Int>, waypoints: [Direction]) -> List<Leg> {
  tested claim if succeeds {
    Direction.exact.calls.size <= 20 * (waypoints.size + result.size)
  }

  regions.journey(waypoints)
}

// These sites curve gently, so the last one's cell borders nearly all the others.
test "a track within one cell doesn't work out each of its neighbors exactly" {
  regions = divide_among(List.filled_by(1000, index => {
    at(40.0 + F64(index) / 100.0, F64(index) / 100.0)
  }))

  track = List.filled_by(10, index => at(80.0, F64(index) / 1000.0))
  [leg] = expect_few_whole_numbers(regions, track) else panic("it stays in one cell")
  expect regions.cells[leg.cell].neighbors.size > 900
}

test "a journey's exact work goes by its waypoints and legs, and not by its cells' neighbors" {
  var rng = random.new(each(0..4))
  (center, radius) = (anywhere(edit rng), 0.2 + rng.float())
  circle = List.filled_by(1000, index => on_circle(center, radius, tau * F64(index) / 1000.0))
  regions = divide_among([center] + circle)

  // It wanders inside the middle cell, back and forth across its border, or outside it.
  start = on_circle(center, radius * each(0.1, 0.5, 0.9), tau * rng.float())
  _ = expect_few_whole_numbers(regions, List.filled_by(10, _ => near(start, 1e-4, edit rng)))
}
