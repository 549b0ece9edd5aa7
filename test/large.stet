// Divides the sphere among many sites in each of several layouts, checks the result, and prints how
// long each part took. An argument sets the number of sites.

import globe { Direction, Reach, Regions, Site }
import math { pi }
import random { Rng }

type Layout = scattered | town | grid | ring | ring_and_pole | tilted_ring | repeats

fn Layout.position(self, index: Size, count: Size, edit rng: Rng) -> Direction {
  turn = F64(index) / F64(count)
  side = count.isqrt() + 1
  match self {
    :scattered => anywhere(edit rng)
    :town => Direction.from_degrees(51.5 + 0.01 * rng.normal(), 0.01 * rng.normal())
    :grid => Direction.from_degrees(
      180.0 * F64(index / side) / F64(side) - 90.0,
      360.0 * F64(index % side) / F64(side),
    )
    :ring => Direction.from_degrees(30.0, 360.0 * turn)
    :ring_and_pole => Direction.from_degrees(if index == 0 { 90.0 } else { 30.0 }, 360.0 * turn)
    :tilted_ring => {
      (cos, sin) = ((2.0 * pi * turn).cos(), (2.0 * pi * turn).sin())
      Direction.from_vector(cos + 0.3, 0.6 * sin, 0.8 * sin)
    }
    :repeats => Direction.from_degrees(F64(rng.below(3)), F64(rng.below(3)))
  }
}

fn anywhere(edit rng: Rng) -> Direction {
  Direction.from_vector(rng.normal(), rng.normal(), rng.normal())
}

data Wrong { problem: Text }

fn check_nearest(regions: Regions<Int>, cell: Size, place: Direction) {
  distance = regions.cells[cell].position.distance_to(place)
  if regions.cells.any(other => other.position.distance_to(place) < distance - 3e-14) {
    fail Wrong { problem: "{place} isn't in cell {cell}" }
  }
}

fn check_cells(regions: Regions<Int>) {
  for number, cell in regions.cells {
    across = regions.borders(number).map(border => border.neighbor).sorted()
    if across.size < 2 or across != cell.neighbors or not (cell.area > 0.0) {
      fail Wrong { problem: "cell {number} isn't valid" }
    }
  }

  total = math.exact_sum(regions.cells.map(cell => cell.area))
  if not total.is_near(4.0 * pi, 1e-12 + 1e-15 * F64(regions.cells.size)) {
    fail Wrong { problem: "the areas add up to {total}" }
  }
}

// Tries reaches that leave the cells mostly uncovered, cut across most of their borders, and cover
// them. Returns the longest that the areas took.
fn check_reaches(regions: Regions<Int>, waypoints: [Direction]) -> Duration {
  distances = regions.cells.map(cell => cell.position.distance_to(cell.corners[0])).sorted()
  usual = distances[distances.size / 2]
  tolerance = 1e-12 + 1e-15 * F64(regions.cells.size)
  worst = regions.worst_served().distance
  var slowest = 0s, uncovered = 4.0 * pi
  for radians in [0.5 * usual, 0.9 * usual, usual, usual + 1e-15, worst - 1e-13, worst].sorted() {
    reach = Reach.from_radians(radians)
    slowest = max(slowest, time_areas(regions, reach))
    areas = regions.areas_within(reach)
    total = math.exact_sum(areas.covered) + areas.uncovered
    if not total.is_near(4.0 * pi, tolerance) or areas.uncovered > uncovered + tolerance {
      fail Wrong { problem: "at a reach of {radians}, {areas.uncovered} of {total} is uncovered" }
    }

    uncovered = areas.uncovered
    check_outlines(regions, reach)
    if regions.journey_within(waypoints, reach).any(leg => not (leg.length() >= 0.0)) {
      fail Wrong { problem: "a journey runs backwards at a reach of {radians}" }
    }
  }

  if uncovered != 0.0 {
    fail Wrong { problem: "{worst} leaves {uncovered} uncovered" }
  }

  slowest
}

// Takes the best of three, so that a busy machine doesn't fail the check.
fn time_areas(regions: Regions<Int>, reach: Reach) -> Duration {
  var best = 24h
  for _ in 0..3 {
    started = Clock.monotonic()
    if regions.areas_within(reach).uncovered < 0.0 { fail Wrong { problem: "an area is negative" } }
    best = min(best, Clock.monotonic() - started)
  }

  best
}

fn check_outlines(regions: Regions<Int>, reach: Reach) {
  for cell, neighbors in regions.neighbors_within(reach) {
    var across = regions.outline_within(cell, reach).filter_map(arc => {
      if arc is :border(border) { border.neighbor } else { none }
    })

    across.sort()
    across.dedup()
    if across != neighbors {
      fail Wrong { problem: "cell {cell}'s outline has other neighbors" }
    }
  }
}

fn run(layout: Layout, count: Size) {
  var rng = random.new(1)
  sites = List.filled_by(count, index => {
    Site<Int> { label: index, position: layout.position(index, count, edit rng) }
  })

  // Half of the places are anywhere, and half are where more sites would be.
  places = List.filled_by(1000, index => {
    if index < 500 {
      anywhere(edit rng)
    } else {
      layout.position(rng.below(count), count, edit rng)
    }
  })

  started = Clock.monotonic()
  regions = globe.divide(sites)
  divided = Clock.monotonic()
  owners = places.map(place => regions.owner(place))
  searched = Clock.monotonic()
  waypoints = [places[0], places[500], places[501]]
  legs = regions.journey(waypoints)
  traveled = Clock.monotonic()

  check_cells(regions)
  for index in 0..1000 by 100 { check_nearest(regions, owners[index], places[index]) }
  for _ in 0..10 {
    leg = legs[rng.below(legs.size)]
    check_nearest(regions, leg.cell, leg.exit)
    cell = rng.below(regions.cells.size)
    check_nearest(regions, cell, regions.cells[cell].corners[0])
  }

  area_time = check_reaches(regions, waypoints)
  if area_time > divided - started {
    fail Wrong { problem: "the areas took {area_time}, which is longer than dividing did" }
  }

  times = [
    "{regions.cells.size} cells in {divided - started}",
    "{places.size} owners in {searched - divided}",
    "{legs.size} legs in {traveled - searched}",
    "covered areas in {area_time}",
  ]

  Console.print("{layout.name}: {times.join(", ")}")
}

fn main() {
  count = match Env.args() {
    [] => 20_000
    [number] if number.to_int() is some(n) and n >= 100 => n
    else => fail Wrong { problem: "the argument is a number of sites, at least 100" }
  }

  for layout in Layout.all { run(layout, count) }
}
