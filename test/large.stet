// Divides the sphere among many sites in each of several layouts, checks the result, and prints how
// long each part took. An argument sets the number of sites.

import globe { Direction, Regions, Site }
import math { pi }
import random { Rng }

type Layout = scattered | town | grid | ring | ring_and_pole | tilted_ring | repeats

fn Layout.position(self, index: Size, count: Size, edit rng: Rng) -> Direction {
  turn = F64(index) / F64(count)
  side = count.isqrt() + 1
  match self {
    :scattered => anywhere(edit rng)
    :town => Direction.from_degrees(51.5 + 0.01 * rng.normal(), 0.01 * rng.normal())
    :grid => Direction.from_degrees(
      180.0 * F64(index / side) / F64(side) - 90.0,
      360.0 * F64(index % side) / F64(side),
    )
    :ring => Direction.from_degrees(30.0, 360.0 * turn)
    :ring_and_pole => Direction.from_degrees(if index == 0 { 90.0 } else { 30.0 }, 360.0 * turn)
    :tilted_ring => {
      (cos, sin) = ((2.0 * pi * turn).cos(), (2.0 * pi * turn).sin())
      Direction.from_vector(cos + 0.3, 0.6 * sin, 0.8 * sin)
    }
    :repeats => Direction.from_degrees(F64(rng.below(3)), F64(rng.below(3)))
  }
}

fn anywhere(edit rng: Rng) -> Direction {
  Direction.from_vector(rng.normal(), rng.normal(), rng.normal())
}

data Wrong { problem: Text }

fn check_nearest(regions: Regions<Int>, cell: Size, place: Direction) {
  distance = regions.cells[cell].position.distance_to(place)
  if regions.cells.any(other => other.position.distance_to(place) < distance - 3e-14) {
    fail Wrong { problem: "{place} isn't in cell {cell}" }
  }
}

fn check_cells(regions: Regions<Int>) {
  for number, cell in regions.cells {
    across = regions.borders(number).map(border => border.neighbor).sorted()
    if across.size < 2 or across != cell.neighbors or not (cell.area > 0.0) {
      fail Wrong { problem: "cell {number} isn't valid" }
    }
  }

  total = math.exact_sum(regions.cells.map(cell => cell.area))
  if not total.is_near(4.0 * pi, 1e-12 + 1e-15 * F64(regions.cells.size)) {
    fail Wrong { problem: "the areas add up to {total}" }
  }
}

fn run(layout: Layout, count: Size) {
  var rng = random.new(1)
  sites = List.filled_by(count, index => {
    Site<Int> { label: index, position: layout.position(index, count, edit rng) }
  })

  // Half of the places are anywhere, and half are where more sites would be.
  places = List.filled_by(1000, index => {
    if index < 500 {
      anywhere(edit rng)
    } else {
      layout.position(rng.below(count), count, edit rng)
    }
  })

  started = Clock.monotonic()
  regions = globe.divide(sites)
  divided = Clock.monotonic()
  owners = places.map(place => regions.owner(place))
  searched = Clock.monotonic()
  legs = regions.journey([places[0], places[500], places[501]])
  traveled = Clock.monotonic()

  check_cells(regions)
  for index in 0..1000 by 100 { check_nearest(regions, owners[index], places[index]) }
  for _ in 0..10 {
    leg = legs[rng.below(legs.size)]
    check_nearest(regions, leg.cell, leg.exit)
    cell = rng.below(regions.cells.size)
    check_nearest(regions, cell, regions.cells[cell].corners[0])
  }

  times = [
    "{regions.cells.size} cells in {divided - started}",
    "{places.size} owners in {searched - divided}",
    "{legs.size} legs in {traveled - searched}",
  ]

  Console.print("{layout.name}: {times.join(", ")}")
}

fn main() {
  count = match Env.args() {
    [] => 20_000
    [number] if number.to_int() is some(n) and n >= 100 => n
    else => fail Wrong { problem: "the argument is a number of sites, at least 100" }
  }

  for layout in Layout.all { run(layout, count) }
}
