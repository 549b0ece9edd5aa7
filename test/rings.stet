// Checks owners and journeys at the poles of rings of 200,000 sites, and prints how long they took.

import globe { Direction, Reach, Regions }
import random
import /tests/helpers/checks { Wrong }
import /tests/helpers/places { at, divide_among, ring }

const count = 200_000

fn meridian(longitude: F64) -> List<Direction> {
  List.filled_by(count, index => at(-80.0 + 160.0 * F64(index) / F64(count), longitude))
}

fn check_time(what: Str, started: MonotonicTime) {
  elapsed = Clock.monotonic() - started
  if elapsed > 1s { fail Wrong { problem: "{what} took {elapsed}" } }
  Console.print("{what} took {elapsed}")
}

fn check_owner(regions: Regions<Int>, place: Direction, cell: Size) {
  everywhere = Reach.from_radians(4.0)
  started = Clock.monotonic()
  for _ in 0..500 {
    if regions.owner(place) != cell or regions.server(place, everywhere) != cell {
      fail Wrong { problem: "{place} isn't in cell {cell}" }
    }
  }

  check_time("1,000 lookups of {place}", started)
}

// Each leg is given as its cell, and how many degrees the journey has gone when it ends.
fn check_journey(regions: Regions<Int>, waypoints: [Direction], expected: [(Int, F64)]) {
  started = Clock.monotonic()
  legs = regions.journey(waypoints)
  Console.print("the journey {waypoints} took {Clock.monotonic() - started}")
  found = legs.map(leg => (Int(leg.cell), leg.exit_distance.to_degrees().round_to(9)))
  if found != expected { fail Wrong { problem: "its legs are {found}" } }
}

fn check_equator() {
  regions = divide_among(ring(0.0, count))
  check_owner(regions, at(90.0, 123.0), 0)
  check_owner(regions, at(-90.0, -45.0), 0)
  check_owner(regions, at(89.0, 90.0), 50_000)
  check_owner(regions, at(89.999999, 90.0), 50_000)
  check_owner(regions, at(-89.0, 270.0), 150_000)

  pole = at(90.0, 0.0)
  (long, short) = (Reach.from_radians(91.0.to_radians()), Reach.from_radians(89.0.to_radians()))
  if regions.server(pole, long) != 0 or regions.server(pole, short) is not none {
    fail Wrong { problem: "the pole has the wrong server" }
  }

  started = Clock.monotonic()
  for latitude in -90..=90 {
    for longitude in 0..360 { _ = regions.owner(at(F64(latitude), F64(longitude))) }
  }

  check_time("every whole degree", started)

  (start, end) = (at(89.0, 90.0), at(89.0, 270.0))
  check_journey(regions, [start, end], [(50_000, 1.0), (150_000, 2.0)])
  check_journey(regions, [start, pole, end], [(50_000, 1.0), (0, 1.0), (150_000, 2.0)])
}

fn check_meridian() {
  regions = divide_among(meridian(20.0))
  for place in [at(0.0, 110.0), at(0.0, -70.0), at(-1.0, 110.0)] { check_owner(regions, place, 0) }
  check_owner(regions, at(1.0, 110.0), 199_999)
}

// Rounding puts site 0 a hair off the others' circle.
fn check_bent_meridian() {
  regions = divide_among([at(0.0, -159.9)] + meridian(20.1))
  for place in [at(0.0, -69.9), at(0.0, -120.0)] { check_owner(regions, place, 0) }
}

fn check_shuffled_ring() {
  ordered = ring(30.0, count)
  shuffled = List.filled_by(count, index => ordered[(7919 * index + 12_345) % count])
  regions = divide_among([at(-60.0, 0.0)] + shuffled)
  check_owner(regions, at(90.0, 0.0), 1)
  check_owner(regions, at(-90.0, 0.0), 0)
  check_owner(regions, at(89.999999, 90.0), 102_746)
}

fn check_two_rings() {
  var rng = random.new(1), north = ring(30.0, count / 2), south = ring(-30.0, count / 2)
  rng.shuffle(edit north)
  rng.shuffle(edit south)
  regions = divide_among(north + south)
  check_owner(regions, at(90.0, 0.0), 0)
  check_owner(regions, at(-90.0, 0.0), 100_000)
}

// Site 5,556 is 0.0008° east of the route, so their border is a hair south of latitude 60.
fn check_ring_and_pole() {
  regions = divide_among(ring(30.0, count) + [at(90.0, 0.0)])
  (start, end) = (at(80.0, 10.0), at(-80.0, 10.0))
  check_journey(regions, [start, end], [(200_000, 20.000000002), (5556, 160.0)])
  check_journey(regions, [end, start], [(5556, 139.999999998), (200_000, 160.0)])
}

fn main() {
  check_equator()
  check_meridian()
  check_bent_meridian()
  check_shuffled_ring()
  check_two_rings()
  check_ring_and_pole()
}
