// Helps the tests, and the scripts in test/, to judge an answer.

import globe { Arc, Direction, Regions }

// A script fails with this.
pub data Wrong { problem: Text }

// How far a total of areas may be from the true one, in steradians.
pub fn area_tolerance(regions: Regions<Int>) -> F64 { 1e-12 + 1e-15 * F64(regions.cells.size) }

pub fn neighbor_of(arc: Arc) -> Size? {
  if arc is :border(border) { border.neighbor } else { none }
}

// Returns the distance from a place to the nearest cell's position, by trying them all.
pub fn nearest_distance(regions: Regions<Int>, place: Direction) -> F64 {
  var least = F64.infinity()
  for cell in regions.cells { least = min(least, cell.position.distance_to(place)) }
  least
}

// Whether a place is in a cell or on its border, as far as floats can tell.
pub fn is_within(regions: Regions<Int>, cell: Size, place: Direction, slack: F64) -> Bool {
  regions.cells[cell].position.distance_to(place) <= nearest_distance(regions, place) + slack
}
