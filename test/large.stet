// Divides the sphere among many sites in each of several layouts, checks the result, and prints how
// long each part took. An argument sets the number of sites.

import globe { CellReach, Direction, Reach, Reaches, Regions, Site }
import math { pi }
import random { Rng }
import /tests/helpers/checks { Wrong, area_tolerance, neighbor_of }
import /tests/helpers/places { anywhere, at }

type Layout = scattered | town | grid | ring | ring_and_pole | tilted_ring | repeats

fn Layout.position(self, index: Size, count: Size, edit rng: Rng) -> Direction {
  turn = F64(index) / F64(count)
  side = count.isqrt() + 1
  match self {
    :scattered => anywhere(edit rng)
    :town => at(51.5 + 0.01 * rng.normal(), 0.01 * rng.normal())
    :grid => at(180.0 * F64(index / side) / F64(side) - 90.0, 360.0 * F64(index % side) / F64(side))
    :ring => at(30.0, 360.0 * turn)
    :ring_and_pole => at(if index == 0 { 90.0 } else { 30.0 }, 360.0 * turn)
    :tilted_ring => {
      (cos, sin) = ((2.0 * pi * turn).cos(), (2.0 * pi * turn).sin())
      Direction.from_vector(cos + 0.3, 0.6 * sin, 0.8 * sin)
    }
    :repeats => at(F64(rng.below(3)), F64(rng.below(3)))
  }
}

fn check_nearest(regions: Regions<Int>, cell: Size, place: Direction) {
  distance = regions.cells[cell].position.distance_to(place)
  if regions.cells.any(other => other.position.distance_to(place) < distance - 3e-14) {
    fail Wrong { problem: "{place} isn't in cell {cell}" }
  }
}

fn check_cells(regions: Regions<Int>) {
  for number, cell in regions.cells {
    across = regions.borders(number).map(border => border.neighbor).sorted()
    if across.size < 2 or across != cell.neighbors or not (cell.area > 0.0) {
      fail Wrong { problem: "cell {number} isn't valid" }
    }
  }

  total = math.exact_sum(regions.cells.map(cell => cell.area))
  if not total.is_near(4.0 * pi, area_tolerance(regions)) {
    fail Wrong { problem: "the areas add up to {total}" }
  }
}

// Tries reaches that leave the cells mostly uncovered, cut across most of their borders, and cover
// them. Returns the longest that the areas took.
fn check_reaches(regions: Regions<Int>, waypoints: [Direction]) -> Duration {
  distances = regions.cells.map(cell => cell.position.distance_to(cell.corners[0])).sorted()
  usual = distances[distances.size / 2]
  tolerance = area_tolerance(regions)
  worst = regions.worst_served().distance
  var slowest = 0s, uncovered = 4.0 * pi
  for radians in [0.5 * usual, 0.9 * usual, usual, usual + 1e-15, worst - 1e-13, worst].sorted() {
    reach = Reach.from_radians(radians)
    slowest = max(slowest, time_areas(regions, reach))
    areas = regions.areas_within(reach)
    total = math.exact_sum(areas.covered) + areas.uncovered
    if not total.is_near(4.0 * pi, tolerance) or areas.uncovered > uncovered + tolerance {
      fail Wrong { problem: "at a reach of {radians}, {areas.uncovered} of {total} is uncovered" }
    }

    uncovered = areas.uncovered
    check_outlines(regions, reach)
    if regions.journey_within(waypoints, reach).any(leg => not (leg.length() >= 0.0)) {
      fail Wrong { problem: "a journey runs backwards at a reach of {radians}" }
    }
  }

  if uncovered != 0.0 {
    fail Wrong { problem: "{worst} leaves {uncovered} uncovered" }
  }

  slowest
}

// Gives each cell a reach that's about as far as one of its corners, so that it cuts across its
// borders and differs from the next cell's. Returns how long the areas took.
fn check_own_reaches(regions: Regions<Int>, places: [Direction], edit rng: Rng) -> Duration {
  distances = regions.cells.map(cell => {
    cell.position.distance_to(cell.corners[0]) * (0.8 + 0.3 * rng.float())
  })

  reaches = regions.reaches(distances)
  areas = regions.areas_within(reaches)
  total = math.exact_sum(areas.covered) + areas.uncovered
  if not total.is_near(4.0 * pi, area_tolerance(regions)) {
    fail Wrong { problem: "with a reach for each cell, the areas add up to {total}" }
  }

  check_neighbors(regions, reaches)
  if regions.journey_within(places[499..502], reaches).any(leg => not (leg.length() >= 0.0)) {
    fail Wrong { problem: "a journey runs backwards with a reach for each cell" }
  }

  owner_time = best_time(() => { _ = places.map(place => regions.owner(place)) })
  server_time = best_time(() => { _ = places.map(place => regions.server(place, reaches)) })
  if server_time > owner_time * 3 + 1ms {
    fail Wrong { problem: "servers took {server_time}, and owners just {owner_time}" }
  }

  time_areas(regions, reaches)
}

// Takes the best of three, so that a busy machine doesn't fail the check.
fn best_time(work: fn() fails Wrong) -> Duration {
  var best = 24h
  for _ in 0..3 {
    started = Clock.monotonic()
    work()
    best = min(best, Clock.monotonic() - started)
  }

  best
}

fn time_areas(regions: Regions<Int>, reach: any CellReach) -> Duration {
  best_time(() => {
    if regions.areas_within(reach).uncovered < 0.0 { fail Wrong { problem: "an area is negative" } }
  })
}

// Returns the cells across the borders in a cell's outline, in ascending order.
fn across_outline(regions: Regions<Int>, cell: Size, reach: any CellReach) -> List<Size> {
  var across = regions.outline_within(cell, reach).filter_map(arc => neighbor_of(arc))
  across.sort()
  across.dedup()
  across
}

fn check_outlines(regions: Regions<Int>, reach: Reach) {
  for cell, neighbors in regions.neighbors_within(reach) {
    if across_outline(regions, cell, reach) != neighbors {
      fail Wrong { problem: "cell {cell}'s outline has other neighbors" }
    }
  }
}

fn check_neighbors(regions: Regions<Int>, reaches: Reaches) {
  across =
    List.filled_by(regions.cells.size, cell => Set.of(across_outline(regions, cell, reaches)))
  for cell, neighbors in regions.neighbors_within(reaches) {
    if across[cell].keys().filter(other => across[other].has(cell)) != neighbors {
      fail Wrong { problem: "cell {cell}'s neighbors aren't those that both outlines have" }
    }
  }
}

fn run(layout: Layout, count: Size) {
  var rng = random.new(1)
  sites = List.filled_by(count, index => {
    Site<Int> { label: index, position: layout.position(index, count, edit rng) }
  })

  // Half of the places are anywhere, and half are where more sites would be.
  places = List.filled_by(1000, index => {
    if index < 500 {
      anywhere(edit rng)
    } else {
      layout.position(rng.below(count), count, edit rng)
    }
  })

  started = Clock.monotonic()
  regions = globe.divide(sites)
  divided = Clock.monotonic()
  owners = places.map(place => regions.owner(place))
  searched = Clock.monotonic()
  waypoints = [places[0], places[500], places[501]]
  legs = regions.journey(waypoints)
  traveled = Clock.monotonic()

  check_cells(regions)
  for index in 0..1000 by 100 { check_nearest(regions, owners[index], places[index]) }
  for _ in 0..10 {
    leg = legs[rng.below(legs.size)]
    check_nearest(regions, leg.cell, leg.exit)
    cell = rng.below(regions.cells.size)
    check_nearest(regions, cell, regions.cells[cell].corners[0])
  }

  area_time = check_reaches(regions, waypoints)
  own_area_time = check_own_reaches(regions, places, edit rng)
  slowest = max(area_time, own_area_time)
  if slowest > divided - started {
    fail Wrong { problem: "the areas took {slowest}, which is longer than dividing did" }
  }

  times = [
    "{regions.cells.size} cells in {divided - started}",
    "{places.size} owners in {searched - divided}",
    "{legs.size} legs in {traveled - searched}",
    "covered areas in {area_time}",
    "or {own_area_time} with a reach for each cell",
  ]

  Console.print("{layout.name}: {times.join(", ")}")
}

fn main() {
  count = match Env.args() {
    [] => 20_000
    [number] if number.to_int() is some(n) and n >= 100 => n
    else => fail Wrong { problem: "the argument is a number of sites, at least 100" }
  }

  for layout in Layout.all { run(layout, count) }
}
