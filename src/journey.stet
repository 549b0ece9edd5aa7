// The cells that a journey crosses.

import math { pi }
import ./coincidence
import ./crossing
import ./direction { Direction }
import ./rounding { negligible_length }
import ./search/locator { Locator }

// The part of a journey from entering a cell to leaving it.
pub data Leg {
  // The cell's number.
  cell: Size,
  entry: Direction,
  exit: Direction,
  // In radians traveled since the first waypoint.
  entry_distance: F64,
  exit_distance: F64,
}

pub fn Leg.length(self) -> F64 { @exit_distance - @entry_distance }

// The waypoint at this index is opposite the next, so every way between them is equally short.
pub data OppositeWaypoints { index: Size }

pub OppositeWaypoints is Shown {
  fn text(self) -> Text {
    "waypoints {@index} and {@index + 1} are opposite, so add one between them to choose a route"
  }
}

pub fn legs(locator: Locator, waypoints: [Direction]) -> List<Leg> fails OppositeWaypoints {
  claim fails == any index in 0..waypoints.size - 1 {
    waypoints[index].distance_to(waypoints[index + 1]) >= pi - 1e-12
  }

  claim if succeeds {
    is_unbroken(result) and result.is_empty() == waypoints.is_empty()
  }

  claim if succeeds and waypoints.first() is some(first) {
    result[0].entry == first and result[0].cell == locator.nearest(first)
  }

  claim if succeeds and waypoints.last() is some(last) {
    result[result.size - 1].exit == last and result[result.size - 1].cell == locator.nearest(last)
  }

  claim if succeeds {
    runs_forward(result) and every leg in result { leg.cell < locator.hull.points.size }
  }

  claim if succeeds and result.last() is some(last) {
    last.exit_distance == distance_along(waypoints, waypoints.size - 1)
  }

  claim if succeeds {
    every index, waypoint in waypoints {
      if locator.nearest(waypoint) returns cell {
        is_in_at(result, cell, distance_along(waypoints, index))
      }
    }
  }

  for index in 0..waypoints.size - 1 {
    if are_opposite(waypoints[index], waypoints[index + 1]) { fail OppositeWaypoints { index } }
  }

  start = waypoints.first() else return []
  var trail = Trail.starting(locator.nearest(start), start)
  for index in 1..waypoints.size {
    invariant trail.last().exit == waypoints[index - 1]
    invariant identical(trail.last().exit_distance, distance_along(waypoints, index - 1))
    invariant every passed in 0..index {
      if locator.nearest(waypoints[passed]) returns cell {
        is_in_at(trail.legs, cell, distance_along(waypoints, passed))
      }
    }

    trail.travel(locator, waypoints[index])
  }

  trail.legs
}

fn are_opposite(a: Direction, b: Direction) -> Bool {
  a.distance_to(b) >= pi - coincidence.tolerance
}

// Each leg starts just where the one before it ends, and is in another cell.
pub spec fn is_unbroken(legs: [Leg]) -> Bool {
  every index in 1..legs.size {
    legs[index].entry == legs[index - 1].exit
      and identical(legs[index].entry_distance, legs[index - 1].exit_distance)
      and legs[index].cell != legs[index - 1].cell
  }
}

// Distances start at 0, and no leg ends before it starts.
pub spec fn runs_forward(legs: [Leg]) -> Bool {
  (legs.is_empty() or legs[0].entry_distance == 0.0)
    and every leg in legs { 0.0 <= leg.entry_distance <= leg.exit_distance }
}

// Returns the length of the route from the first waypoint to the one at this index.
pub spec fn distance_along(waypoints: [Direction], index: Int) -> F64 {
  if index <= 0 or index >= waypoints.size { return 0.0 }
  distance_along(waypoints, index - 1) + waypoints[index - 1].distance_to(waypoints[index])
}

// Whether the journey is in this cell when it has gone this far.
pub spec fn is_in_at(legs: [Leg], cell: Size, distance: F64) -> Bool {
  any leg in legs {
    leg.cell == cell and leg.entry_distance <= distance <= leg.exit_distance
  }
}

// Whether the later legs keep all of the earlier ones, though they may go on in the same cell.
spec fn continues(later: [Leg], earlier: [Leg]) -> Bool {
  earlier.size <= later.size and every index, leg in earlier {
    later[index].cell == leg.cell
      and later[index].entry_distance == leg.entry_distance
      and later[index].exit_distance >= leg.exit_distance
  }
}

// The prover can't follow the arc tangent in `distance_to`, so its sign is checked at run time.
type Length = F64 where it >= 0.0

// A journey so far.
type Trail { legs: List<Leg> }
  claim @legs.size > 0 and is_unbroken(@legs) and runs_forward(@legs)

fn Trail.starting(cell: Size, start: Direction) -> Trail {
  Trail { legs: [Leg { cell, entry: start, exit: start, entry_distance: 0.0, exit_distance: 0.0 }] }
}

fn Trail.last(self) -> Leg { @legs[@legs.size - 1] }

// Goes on by the shortest way to the next waypoint.
fn Trail.travel(edit self, locator: Locator, end: Direction) {
  claim @legs[0].entry == old @legs[0].entry and @legs[0].cell == old @legs[0].cell
  claim @last().exit == end and @last().cell == locator.nearest(end)
  claim identical(
    @last().exit_distance,
    (old self).last().exit_distance + (old self).last().exit.distance_to(end),
  )
  claim continues(@legs, old @legs)
  claim every index in old @legs.size..@legs.size { @legs[index].cell < locator.hull.points.size }

  Leg { exit: start, exit_distance: traveled, .. } = @last()
  length: Length = start.distance_to(end)
  var reached = 0.0
  for passage in crossing.passages(locator, start, end) {
    // The trail stays within this stage, so the last step, to its end, can't go backwards.
    invariant 0.0 <= reached <= length
    invariant @last().exit_distance <= traveled + reached
    invariant every index in old @legs.size..@legs.size {
      @legs[index].cell < locator.hull.points.size
    }

    // Rounding can put a crossing just past the end. A cell that's only touched is left out.
    distance = min(start.distance_to(passage.exit), length)
    if distance - reached > negligible_length {
      proof is_between(reached, start.distance_to(passage.exit), length)
      proof still_in_order(traveled, reached, distance)
      @advance(passage.cell, passage.exit, traveled + distance)
      reached = distance
    }
  }

  @advance(locator.nearest(end), end, traveled + length)
}

// Records that the way from the trail's end to `exit` is in this cell.
fn Trail.advance(edit self, cell: Size, exit: Direction, exit_distance: F64) {
  proved require exit_distance >= @last().exit_distance
  claim continues(@legs, old @legs) and identical(@last().exit_distance, exit_distance)

  last = @last()
  if cell == last.cell {
    @legs[@legs.size - 1] = Leg { ..last, exit, exit_distance }
  } else {
    @legs.push(Leg {
      cell,
      entry: last.exit,
      exit,
      entry_distance: last.exit_distance,
      exit_distance,
    })
  }
}

pub proof fn still_in_order(traveled: F64, near: F64, far: F64) {
  require traveled >= 0.0, 0.0 <= near <= far
  claim traveled + near <= traveled + far
}

proof fn is_between(reached: F64, exit: F64, length: F64) {
  require 0.0 <= reached <= length, min(exit, length) - reached > negligible_length
  claim reached <= min(exit, length) <= length
}
