import globe { CellReach, Direction, Leg, MarkedLeg, OppositeWaypoints, Regions }
import math { pi }
import random { Rng }
import ./helpers/distances {
  arcsecond, awkward_distances, awkward_reach, degrees, degrees_each, earth_radius_km, km, radians,
}
import ./helpers/examples { airport_reaches, airports, north_pole, pair, pair_from_three, stars }
import ./helpers/layouts { Layout, awkward_place }
import ./helpers/places { at, divide_among, near, ring, toward }

// Gives each leg's cell, a + if it's covered or else a -, and how far the journey has then gone.
fn describe(legs: [MarkedLeg], units_per_radian: F64 = 180.0 / pi) -> Text {
  legs
    .map(leg => {
      mark = if leg.is_covered { "+" } else { "-" }
      "{leg.cell}{mark} {(leg.exit_distance * units_per_radian).round_to(1)}"
    })
    .join(", ")
}

test "a journey comes within reach and leaves it, or leaves and comes back" {
  expect describe(north_pole().journey_within([at(20.0, 0.0), at(20.0, 180.0)], degrees(60.0)))
    == "0- 10, 0+ 130, 0- 140"
  expect describe(north_pole().journey_within([at(-30.0, 0.0), at(-30.0, 180.0)], degrees(150.0)))
    == "0+ 30, 0- 90, 0+ 120"
}

test "a journey between two sites is uncovered in the middle, unless their reaches meet" {
  (regions, waypoints) = (pair(), [at(0.0, 0.0), at(0.0, 90.0)])
  expect describe(regions.journey_within(waypoints, degrees(30.0))) == "0+ 30, 0- 45, 1- 60, 1+ 90"
  expect describe(regions.journey_within(waypoints, degrees(each(45.0, 44.99999999999999, 60.0))))
    == "0+ 45, 1+ 90"
}

test "a reach of zero covers a journey's waypoints if they're sites, for no distance" {
  legs = pair().journey_within([at(0.0, 0.0), at(0.0, 90.0)], radians(0.0))
  expect describe(legs) == "0+ 0, 0- 45, 1- 90, 1+ 90"
  expect legs[0].length() == 0.0 and legs[3].length() == 0.0

  (west, east) = (at(0.0, -10.0), at(0.0, 10.0))
  expect describe(pair().journey_within([west, east], radians(0.0))) == "0- 20"
  expect describe(pair().journey_within([west, at(0.0, 0.0), east], radians(0.0)))
    == "0- 10, 0+ 10, 0- 20"
}

test "the flight from London to Tokyo is out of reach over Siberia" {
  legs = airports().journey_within([at(51.47, -0.45), at(35.55, 139.78)], km(2000.0))
  expect describe(legs, earth_radius_km) == "0+ 1666.7, 2+ 4401.4, 2- 6099.6, 1- 7591.3, 1+ 9591.3"
}

test "a reach of one arcsecond splits a journey" {
  legs = stars().journey_within([at(0.0, 179.999), at(0.0, -179.999)], radians(arcsecond))
  expect describe(legs, 1.0 / arcsecond) == "0- 2.1, 0+ 3.6, 1+ 5.1, 1- 7.2"
}

test "opposite waypoints are refused at any reach" {
  waypoints = [at(5.0, 5.0), at(0.0, 0.0), at(0.0, 180.0)]
  expect pair().journey_within(waypoints, radians(each(0.0, 1.0, 4.0))) fails OppositeWaypoints {
    index: 1,
  }
}

test "the first of two opposite pairs is named, with a reach or without" {
  waypoints = [at(0.0, 0.0), at(10.0, 10.0), at(20.0, 20.0), at(-20.0, -160.0), at(20.0, 20.0)]
  expect pair().journey(waypoints) fails OppositeWaypoints { index: 2 }
  expect pair().journey_within(waypoints, degrees(30.0)) fails OppositeWaypoints { index: 2 }
}

test "a journey with a reach may go nowhere" {
  here = at(3.0, 80.0)
  expect pair().journey_within([], degrees(30.0)).is_empty()
  expect describe(pair().journey_within([here], degrees(30.0))) == "1+ 0"
  expect describe(pair().journey_within([here, here], degrees(5.0))) == "1- 0"
}

test "touching a rim, from outside or inside, makes no leg" {
  latitude = F64(each(1..90))
  regions = divide_among([at(latitude, 7.0)])
  expect describe(regions.journey_within([at(0.0, -20.0), at(0.0, 50.0)], degrees(latitude)))
    == "0- 70"
  expect describe(
    regions.journey_within([at(0.0, 160.0), at(0.0, 230.0)], degrees(180.0 - latitude))
  ) == "0+ 70"
}

test "a journey crosses a rim once it gets more than 1e-14 past it" {
  depth = each(0.9e-14, 1.1e-14)
  reach = radians(pi / 6.0 + depth)
  legs = divide_among([at(30.0, 0.0)]).journey_within([at(0.0, -20.0), at(0.0, 50.0)], reach)
  expect legs.size == if depth > 1e-14 { 3 } else { 1 }
}

test "a journey along a rim has its waypoints' mark" {
  waypoints = [at(0.0, 0.0), at(0.0, 100.0), at(0.0, 200.0)]
  expect describe(north_pole().journey_within(waypoints, radians(pi / 2.0))) == "0+ 200"
  expect describe(north_pole().journey_within(waypoints, radians(pi / 2.0 - 1e-15))) == "0- 200"
}

test "a waypoint on the rim has its own mark, and the way there has the other" {
  (rim, inside, outside) = (at(30.0, 0.0), at(40.0, 0.0), at(20.0, 0.0))
  distance = at(90.0, 0.0).distance_to(rim)
  expect describe(north_pole().journey_within([outside, rim, outside], radians(distance)))
    == "0- 10, 0+ 10, 0- 20"
  expect describe(
    north_pole().journey_within([inside, rim, inside], radians(distance.nextafter(0.0)))
  ) == "0+ 10, 0- 10, 0+ 20"
}

test "a journey goes by the reach of the cell that it's in" {
  regions = each(pair(), pair_from_three())
  legs = regions.journey_within([at(0.0, 0.0), at(0.0, 90.0)], degrees_each(regions, [20.0, 40.0]))
  expect describe(legs) == "0+ 20, 0- 45, 1- 50, 1+ 90"
}

test "a journey there and back, with a stop, is split at each rim both ways" {
  waypoints = [0.0, 10.0, 10.0, 90.0, 10.0].map(longitude => at(0.0, longitude))
  expect describe(pair().journey_within(waypoints, degrees_each(pair(), [20.0, 40.0])))
    == "0+ 20, 0- 45, 1- 50, 1+ 130, 1- 135, 0- 160, 0+ 170"
}

test "a waypoint where four cells meet has its owner's mark, for no distance" {
  regions = divide_among(ring(0.0, 4))
  reaches = degrees_each(regions, [100.0, 85.0, 10.0, 88.0])
  (start, end) = (at(80.0, 90.0), at(80.0, 270.0))
  legs = regions.journey_within([start, at(90.0, 0.0), end], reaches)
  expect describe(legs) == "1+ 5, 1- 10, 0+ 10, 3- 12, 3+ 20" and legs[2].length() == 0.0
  expect describe(regions.journey_within([start, end], reaches)) == "1+ 5, 1- 10, 3- 12, 3+ 20"
}

test "a journey's mark can change just where it crosses a border" {
  waypoints = [at(55.0, 50.0), at(55.0, 40.0), at(0.0, 40.0)]
  legs = pair().journey_within(waypoints, degrees_each(pair(), [50.0, 70.0]))
  expect describe(legs) == "1+ 2.9, 0- 27.8, 0+ 60.7"
  expect legs.map(leg => leg.exit_distance.to_degrees().to_fixed(5))
    == ["2.86544", "27.77604", "60.73088"]
  expect legs.map(leg => "{leg.exit.latitude().round_to(5)} {leg.exit.longitude().round_to(5)}")
    == ["55.10257 45", "32.95484 40", "0 40"]
}

test "a rim that ends at a border makes no leg, whatever the reach on the other side" {
  waypoints = [at(0.0, 0.0), at(0.0, 90.0)]
  expect describe(pair().journey_within(waypoints, degrees_each(pair(), [45.0, 20.0])))
    == "0+ 45, 1- 70, 1+ 90"
  expect describe(pair().journey_within(waypoints, degrees_each(pair(), [20.0, 45.0])))
    == "0+ 20, 0- 45, 1+ 90"
}

test "a journey along a border, or a waypoint on one, goes by its owner's reach" {
  regions = divide_among([at(30.0, 0.0), at(-30.0, 0.0)])
  reaches = degrees_each(regions, [20.0, 60.0])
  expect describe(regions.journey_within([at(0.0, -10.0), at(0.0, 10.0)], reaches)) == "0- 20"
  expect describe(regions.journey_within([at(-10.0, 0.0), at(0.0, 0.0), at(-10.0, 0.0)], reaches))
    == "1+ 10, 0- 10, 1+ 20"
}

test "the flight from London to Tokyo leaves London's reach at Svalbard's border" {
  legs = airports().journey_within([at(51.47, -0.45), at(35.55, 139.78)], airport_reaches())
  expect describe(legs, earth_radius_km)
    == "0+ 1666.7, 2- 1767.8, 2+ 3847.8, 2- 6099.6, 1- 7091.3, 1+ 9591.3"
}

fn joined(legs: [MarkedLeg]) -> List<Leg> {
  var found = List<Leg>()
  for MarkedLeg { cell, entry, exit, entry_distance, exit_distance, .. } in legs {
    if found.last() is some(last) and last.cell == cell {
      found[found.size - 1] = Leg { ..last, exit, exit_distance }
    } else {
      found.push(Leg { cell, entry, exit, entry_distance, exit_distance })
    }
  }

  found
}

// Some waypoints are on a border, a rim or both, and some are repeated or nearly opposite.
fn awkward_waypoints(
  regions: Regions<Int>,
  reach: any CellReach,
  edit rng: Rng,
) -> List<Direction> {
  var waypoints: List<Direction> = [awkward_place(regions, edit rng)]
  for _ in 0..=rng.below(4) {
    cell = rng.below(regions.cells.size)
    last = waypoints[waypoints.size - 1]
    waypoints.push(match rng.below(6) {
      0 => regions.cells[cell].position
      1 | 2 =>
        rng.choice(regions.outline_within(cell, reach))?.point_at(F64(rng.below(3)) / 2.0) else last
      3 => near(toward(last.vector() * rng.normal()), 10.0.powi(-rng.below(18)), edit rng)
      else => awkward_place(regions, edit rng)
    })
  }

  waypoints
}

test "a journey with a reach is the one without it, split further" (layout: Layout, seed: u32) {
  var rng = random.new(seed)
  regions = layout.regions(edit rng)
  expect_split_further(regions, awkward_reach(regions, edit rng), edit rng)
  expect_split_further(regions, regions.reaches(awkward_distances(regions, edit rng)), edit rng)
}

fn expect_split_further(regions: Regions<Int>, reach: any CellReach, edit rng: Rng) {
  waypoints = awkward_waypoints(regions, reach, edit rng)
  plain = regions.journey(waypoints) catch _ {
    expect regions.journey_within(waypoints, reach) fails OppositeWaypoints { .. }
    return
  }

  legs = regions.journey_within(waypoints, reach)
  expect joined(legs) == plain
  for index in 1..legs.size {
    (before, leg) = (legs[index - 1], legs[index])
    expect leg.entry == before.exit and leg.entry_distance == before.exit_distance
    expect (leg.cell, leg.is_covered) != (before.cell, before.is_covered)
  }

  var traveled = 0.0
  for index, waypoint in waypoints {
    if index > 0 { traveled += waypoints[index - 1].distance_to(waypoint) }
    expect legs.any(leg => {
      leg.entry_distance <= traveled <= leg.exit_distance
        and leg.cell == regions.owner(waypoint)
        and leg.is_covered == (regions.server(waypoint, reach) is not none)
    })
  }
}

test "a leg is on the route, and is covered just if its places are" (layout: Layout, seed: u32) {
  var rng = random.new(seed)
  regions = layout.regions(edit rng)
  expect_true_marks(regions, awkward_reach(regions, edit rng), edit rng)
  expect_true_marks(regions, regions.reaches(awkward_distances(regions, edit rng)), edit rng)
}

fn expect_true_marks(regions: Regions<Int>, reach: any CellReach, edit rng: Rng) {
  waypoints = awkward_waypoints(regions, reach, edit rng)
  (start, end) = (waypoints[waypoints.size - 2], waypoints[waypoints.size - 1])
  length = start.distance_to(end)
  if length >= pi - 1e-12 { return }

  legs = regions.journey_within([start, end], reach)
  for index, leg in legs {
    expect leg.length() > 0.0 or (leg.length() == 0.0 and (index == 0 or index == legs.size - 1))
    expect leg.exit.distance_to(start).is_near(leg.exit_distance, 2e-15)
    expect leg.exit.distance_to(end).is_near(length - leg.exit_distance, 2e-15)

    // The ends of a leg of nearly half a turn say too little about the places between them.
    for step in 0..=16 by (if leg.length() < 3.0 { 1 } else { 16 }) {
      place = toward(leg.entry.vector().mix(leg.exit.vector(), F64(step) / 16.0))
      beyond = place.distance_to(regions.cells[leg.cell].position) - reach.of_cell(leg.cell).radians
      expect if leg.is_covered { beyond < 3e-14 } else { beyond > -3e-14 }
    }
  }
}

test "the same distance for every cell gives the journey of one reach" (layout: Layout, seed: u32) {
  var rng = random.new(seed)
  regions = layout.regions(edit rng)
  reach = awkward_reach(regions, edit rng)
  reaches = regions.reaches(regions.cells.map(_ => reach.radians))
  waypoints = awkward_waypoints(regions, reach, edit rng)
  legs = regions.journey_within(waypoints, reach) catch error {
    expect regions.journey_within(waypoints, reaches) fails OppositeWaypoints { index: error.index }
    return
  }

  expect regions.journey_within(waypoints, reaches) == legs
}
