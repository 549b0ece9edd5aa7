import globe { Direction, OppositeWaypoints, Regions }
import math { pi }
import random
import ./helpers/checks { is_within }
import ./helpers/examples { octahedron, pair }
import ./helpers/layouts { Layout, among, awkward_place }
import ./helpers/places { at, divide_among, ring, toward }

fn cells_along(regions: Regions<Int>, waypoints: [Direction]) -> List<Size> {
  regions.journey(waypoints).map(leg => leg.cell)
}

test "a journey round the equator comes back to its first cell" {
  waypoints = [0.0, 120.0, 240.0, 360.0].map(longitude => at(0.0, longitude))
  legs = divide_among(octahedron()).journey(waypoints)
  expect legs.map(leg => leg.cell) == [1, 2, 3, 4, 1]
  for index, degrees in [45.0, 135.0, 225.0, 315.0, 360.0] {
    expect legs[index].exit_distance.is_near(degrees.to_radians(), 1e-14)
    expect legs[index].exit.distance_to(at(0.0, degrees)) < 1e-15
  }
}

test "a journey there and back, with a stop, has a leg for each time that it's in a cell" {
  legs = pair().journey([0.0, 10.0, 10.0, 90.0, 10.0].map(longitude => at(0.0, longitude)))
  expect legs.map(leg => "{leg.cell} to {leg.exit_distance.to_degrees().round_to(9)}")
    == ["0 to 45", "1 to 135", "0 to 170"]
}

test "a journey goes over the pole if that's shortest" {
  expect cells_along(divide_among(octahedron()), [at(10.0, 0.0), at(10.0, 180.0)]) == [1, 0, 3]
}

test "a journey may go nowhere" {
  regions = divide_among(octahedron())
  here = at(3.0, 80.0)
  expect regions.journey([]).is_empty()
  expect cells_along(regions, [here]) == [2]
  expect regions.journey([here, here]).map(leg => (leg.cell, leg.length())) == [(2, 0.0)]
}

test "opposite waypoints are refused, and nearly opposite ones aren't" {
  regions = divide_among(octahedron())
  expect regions.journey([at(0.0, 0.0), at(20.0, 10.1), at(-20.0, 190.1)]) fails OppositeWaypoints {
    index: 1,
  }

  expect cells_along(regions, [at(0.0, 0.0), at(1e-9, 180.0)]) == [1, 0, 3]
  expect cells_along(regions, [at(0.0, 0.0), at(-1e-9, 180.0)]) == [1, 5, 3]
}

expect "{OppositeWaypoints { index: 1 }}".starts_with("waypoints 1 and 2 are opposite")

test "a journey through a corner leaves out the cells that it only touches" {
  regions = divide_among(ring(40.0, 12))
  expect cells_along(regions, [at(10.0, 92.0), at(10.0, 272.0)]) == [3, 9]
}

// The route cuts across the tip of a cell at the pole, for twice its distance from the pole.
test "a journey lists a cell once it's in it for more than 1e-14" {
  regions = divide_among(ring(0.0, 4))
  length = each(0.9e-14, 1.1e-14)
  waypoints = [1.0, -1.0].map(x => Direction.from_vector(x, length / 2.0, 1.0))
  expect cells_along(regions, waypoints).has(1) == (length > 1e-14)
}

// The route is in each of these cells for under 2e-15, and in all of them for 3.7e-14.
test "a run of cells that are each too short to list is thinned out, and leaves no gap" {
  regions = divide_among(ring(0.0, 360))
  (start, end) = (Direction.from_vector(1.0, 1e-13, 1.0), Direction.from_vector(-1.0, 1e-13, 1.0))
  expect cells_along(regions, [start, end]).count(cell => 80 <= cell <= 100) is 3 | 4
  expect_legs_on_route(regions, start, end)
}

test "a journey along a border is in the cell that owns the border" {
  north = [at(20.0, 0.0), at(20.0, 40.0), at(20.0, 80.0)]
  south = [at(-20.0, 0.0), at(-20.0, 40.0), at(-20.0, 80.0)]
  regions = divide_among([north[0], south[1], north[2], south[0], north[1], south[2]])
  expect cells_along(regions, [at(0.0, -5.0), at(0.0, 85.0)]) == [0, 1, 2]
  expect cells_along(regions, [at(0.0, 85.0), at(0.0, -5.0)]) == [2, 1, 0]
}

test "a waypoint on a border is in its owner's cell, for no distance" {
  regions = divide_among([at(30.0, 0.0), at(-30.0, 0.0)])
  legs = regions.journey([at(0.0, 0.0), at(-10.0, 0.0), at(0.0, 0.0)])
  expect legs.map(leg => (leg.cell, leg.length() > 0.0)) == [(0, false), (1, true), (0, false)]
}

test "a journey doesn't miss a cell that's a millimeter wide" {
  regions = divide_among([at(0.0, 0.0), at(0.0, 1e-8), at(0.0, 2e-8)])
  expect cells_along(regions, [at(20.0, -60.0), at(-5.0, 70.0)]) == [0, 1, 2]
}

// A cell is convex, so a leg that enters and leaves within it stays within it.
fn expect_legs_on_route(regions: Regions<Int>, start: Direction, end: Direction) {
  length = start.distance_to(end)
  if length >= pi - 1e-12 {
    expect regions.journey([start, end]) fails OppositeWaypoints { index: 0 }
    return
  }

  legs = regions.journey([start, end])
  last = legs[legs.size - 1]
  expect legs[0].cell == regions.owner(start) and last.cell == regions.owner(end)
  expect legs[0].entry == start and last.exit == end and last.exit_distance == length
  expect Set.of(legs.map(leg => leg.cell)).size == legs.size
  for index, leg in legs {
    expect leg.length() > 0.0 or (leg.length() == 0.0 and (index == 0 or index == legs.size - 1))
    expect is_within(regions, leg.cell, leg.entry, 3e-14)
    expect is_within(regions, leg.cell, leg.exit, 3e-14)
    expect leg.exit.distance_to(start).is_near(leg.exit_distance, 2e-15)
    expect leg.exit.distance_to(end).is_near(length - leg.exit_distance, 2e-15)
    expect leg.exit.vector().dot(start.vector().cross(end.vector())).abs() < 2e-15
  }
}

test "each leg is on the route and in its cell" (layout: Layout, seed: u32) {
  var rng = random.new(seed)
  regions = layout.regions(edit rng)
  for _ in 0..8 {
    expect_legs_on_route(regions, among(regions, edit rng), among(regions, edit rng))
  }
}

test "a journey may start or end on a border or a corner, or follow one" (
  layout: Layout,
  seed: u32,
) {
  var rng = random.new(seed)
  regions = layout.regions(edit rng)
  for _ in 0..4 {
    expect_legs_on_route(
      regions,
      awkward_place(regions, edit rng),
      awkward_place(regions, edit rng),
    )
  }

  for border in regions.borders(rng.below(regions.cells.size)).first_items(3) {
    expect_legs_on_route(regions, border.start, border.end)
  }
}

test "a journey is its stages, joined where they stay in a cell" (layout: Layout, seed: u32) {
  var rng = random.new(seed)
  regions = layout.regions(edit rng)
  stops = List.filled_by(3, _ => awkward_place(regions, edit rng))
  waypoints = List.filled_by(5, _ => stops[rng.below(3)])
  legs = regions.journey(waypoints) catch opposite {
    expect waypoints[opposite.index].distance_to(waypoints[opposite.index + 1]) >= pi - 1e-12
    return
  }

  var exits = List<(Size, Direction, F64)>(), traveled = 0.0
  for index in 1..waypoints.size {
    for leg in regions.journey(waypoints[index - 1..=index]) {
      if exits.last() is some((cell, _, _)) and cell == leg.cell { _ = exits.pop() }
      exits.push((leg.cell, leg.exit, traveled + leg.exit_distance))
    }

    traveled += waypoints[index - 1].distance_to(waypoints[index])
  }

  expect legs.map(leg => (leg.cell, leg.exit, leg.exit_distance)) == exits
}

test "places along a winding journey are owned by their leg's cell" (seed: u32) {
  var rng = random.new(seed)
  regions = Layout.scattered.regions(edit rng)
  waypoints = Layout.scattered.positions(4, edit rng)
  legs = regions.journey(waypoints)
  var traveled = 0.0
  for index in 1..waypoints.size {
    (start, end) = (waypoints[index - 1], waypoints[index])
    for _ in 0..20 {
      place = toward(start.vector().mix(end.vector(), rng.float()))
      distance = traveled + start.distance_to(place)
      expect legs.first_where(leg => distance <= leg.exit_distance)?.cell == regions.owner(place)
    }

    traveled += start.distance_to(end)
  }
}
