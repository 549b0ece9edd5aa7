// The cells that a journey crosses.

import math { pi }
import ./coincidence
import ./crossing
import ./direction { Direction }
import ./hull { Hull }
import ./outline { negligible_length }

// The part of a journey from entering a cell to leaving it.
pub data Leg {
  // The cell's number.
  cell: Size,
  entry: Direction,
  exit: Direction,
  // In radians traveled since the first waypoint.
  entry_distance: F64,
  exit_distance: F64,
}

pub fn Leg.length(self) -> F64 { @exit_distance - @entry_distance }

// The waypoint at this index is opposite the next, so every way between them is equally short.
pub data OppositeWaypoints { index: Size }

pub OppositeWaypoints is Shown {
  fn text(self) -> Text {
    "waypoints {@index} and {@index + 1} are opposite, so add one between them to choose a route"
  }
}

pub fn legs(hull: Hull, waypoints: [Direction]) -> List<Leg> fails OppositeWaypoints {
  claim fails == any index in 0..waypoints.size - 1 {
    waypoints[index].distance_to(waypoints[index + 1]) >= pi - 1e-12
  }

  claim if succeeds {
    is_unbroken(result) and result.is_empty() == waypoints.is_empty()
  }

  claim if succeeds and waypoints.first() is some(first) {
    result[0].entry == first and result[0].cell == hull.nearest(first)
  }

  claim if succeeds and waypoints.last() is some(last) {
    result[result.size - 1].exit == last and result[result.size - 1].cell == hull.nearest(last)
  }

  for index in 0..waypoints.size - 1 {
    if are_opposite(waypoints[index], waypoints[index + 1]) { fail OppositeWaypoints { index } }
  }

  start = waypoints.first() else return []
  var trail = Trail.starting(hull.nearest(start), start)
  for index in 1..waypoints.size {
    invariant trail.legs[0].entry == start and trail.legs[0].cell == hull.nearest(start)

    trail.travel(hull, waypoints[index])
  }

  trail.legs
}

fn are_opposite(a: Direction, b: Direction) -> Bool {
  a.distance_to(b) >= pi - coincidence.tolerance
}

// Each leg starts just where the one before it ends, and is in another cell.
pub spec fn is_unbroken(legs: [Leg]) -> Bool {
  every index in 1..legs.size {
    legs[index].entry == legs[index - 1].exit
      and identical(legs[index].entry_distance, legs[index - 1].exit_distance)
      and legs[index].cell != legs[index - 1].cell
  }
}

// A journey so far.
type Trail { legs: List<Leg> }
  claim @legs.size > 0 and is_unbroken(@legs)

fn Trail.starting(cell: Size, start: Direction) -> Trail {
  Trail { legs: [Leg { cell, entry: start, exit: start, entry_distance: 0.0, exit_distance: 0.0 }] }
}

fn Trail.last(self) -> Leg { @legs[@legs.size - 1] }

// Goes on by the shortest way to the next waypoint.
fn Trail.travel(edit self, hull: Hull, end: Direction) {
  claim @legs[0].entry == old @legs[0].entry and @legs[0].cell == old @legs[0].cell
  claim @last().exit == end and @last().cell == hull.nearest(end)

  Leg { exit: start, exit_distance: traveled, .. } = @last()
  length = start.distance_to(end)
  var reached = 0.0
  for passage in crossing.passages(hull, start, end) {
    // Rounding can put a crossing just past the end. A cell that's only touched is left out.
    distance = min(start.distance_to(passage.exit), length)
    if distance - reached > negligible_length {
      @advance(passage.cell, passage.exit, traveled + distance)
      reached = distance
    }
  }

  @advance(hull.nearest(end), end, traveled + length)
}

// Records that the way from the trail's end to `exit` is in this cell.
fn Trail.advance(edit self, cell: Size, exit: Direction, exit_distance: F64) {
  last = @last()
  if cell == last.cell {
    @legs[@legs.size - 1] = Leg { ..last, exit, exit_distance }
  } else {
    @legs.push(Leg {
      cell,
      entry: last.exit,
      exit,
      entry_distance: last.exit_distance,
      exit_distance,
    })
  }
}
