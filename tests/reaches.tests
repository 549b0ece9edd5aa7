// Making a reach, or one for each cell, and which of them the calls accept.

import globe { CellReach, Reach, ReachError, ReachesError, Regions }
import ./helpers/distances { degrees, degrees_each }
import ./helpers/examples { pair, pair_from_three }
import ./helpers/panics { is_stopped }
import ./helpers/places { at, divide_among }

test "a reach that's negative or isn't finite is refused" {
  expect Reach.from_radians(each(-0.1, -5e-324)) fails :negative
  expect Reach.from_radians(each(F64.infinity(), -F64.infinity(), F64.nan())) fails :not_finite
}

expect "{ReachError.negative}" == "a reach can't be negative"
expect "{ReachError.not_finite}" == "a reach has to be a finite number"

test "a reach by itself covers places across the date line and over the pole" {
  reach = degrees(30.0)
  expect reach.covers(at(0.0, 170.0), at(0.0, -161.0))
  expect not reach.covers(at(0.0, 170.0), at(0.0, -159.0))
  expect reach.covers(at(80.0, 0.0), at(71.0, 180.0))
  expect not reach.covers(at(80.0, 0.0), at(69.0, 180.0))
}

test "distances are refused unless there's one for each cell" {
  distances = List.filled(each(0, 1, 3), each(0.1, -0.1))
  expect pair_from_three().reaches(distances) fails :wrong_count
}

test "the first distance that's negative or isn't finite is named" {
  regions = pair_from_three()
  expect regions.reaches([0.1, each(-0.1, -5e-324)]) fails :negative(1)
  expect regions.reaches([F64.nan(), F64.infinity()]) fails :not_finite(0)
  expect regions.reaches([0.0, each(F64.infinity(), -F64.infinity())]) fails :not_finite(1)
  expect regions.reaches([-0.1, F64.nan()]) fails :negative(0)
}

expect "{ReachesError.wrong_count}" == "there has to be exactly one reach for each cell"
expect "{ReachesError.negative(1)}" == "cell 1: a reach can't be negative"
expect "{ReachesError.not_finite(0)}" == "cell 0: a reach has to be a finite number"

type Call = server | areas | outline | neighbors | journey

// Whether the call panics, though it only asks about cell 0 where it can.
fn Call.turns_away(self, regions: Regions<Int>, reach: any CellReach) -> Bool {
  place = regions.cells[0].position
  is_stopped(() => match self {
    :server => { _ = regions.server(place, reach) }
    :areas => { _ = regions.areas_within(reach) }
    :outline => { _ = regions.outline_within(0, reach) }
    :neighbors => { _ = regions.neighbors_within(reach) }
    :journey => {
      _ = regions.journey_within([place], reach) catch _ { panic("it has no opposites") }
    }
  })
}

test "every call turns away reaches that were made for more cells or for fewer" {
  sites = [at(0.0, 0.0), at(0.0, 90.0), at(90.0, 0.0)]
  (made_for, cells, call) = (each(1..=3), each(1..=3), each(Call.all))
  reaches = divide_among(sites[..made_for]).reaches(List.filled(made_for, 0.5))
  regions = divide_among(sites[..cells])
  expect call.turns_away(regions, reaches) == (made_for != cells)
  expect call.turns_away(regions, Frozen.of(reaches)) == (made_for != cells)
  expect call.turns_away(regions, Box.of(reaches)) == (made_for != cells)
}

test "reaches go by cell number, whichever regions made them" {
  reaches = degrees_each(pair(), [20.0, 40.0])
  expect pair().server(at(0.0, 25.0), reaches) is none
  expect pair().server(at(0.0, 55.0), reaches) == 1

  swapped = divide_among([at(0.0, 90.0), at(0.0, 0.0)])
  expect swapped.server(at(0.0, 25.0), reaches) == 1
  expect swapped.server(at(0.0, 55.0), reaches) is none
}

test "a reach may be kept in a Frozen or a Box" {
  (reach, reaches) = (degrees(40.0), degrees_each(pair(), [20.0, 40.0]))
  expect pair().server(at(0.0, 25.0), Frozen.of(reach)) == 0
  expect pair().server(at(0.0, 25.0), Box.of(reach)) == 0
  expect pair().server(at(0.0, 55.0), Frozen.of(reaches)) == 1
  expect pair().server(at(0.0, 55.0), Box.of(reaches)) == 1
}
