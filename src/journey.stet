// The cells that a journey crosses.

import math { pi }
import ./coincidence
import ./crossing
import ./direction { Direction }
import ./leg { Leg, distance_along, is_in_at, is_unbroken, runs_forward }
import ./rounding { negligible_length }
import ./search/locator { Locator }
import ./trail { Trail, continues, still_in_order }

// The waypoint at this index is opposite the next, so every way between them is equally short.
pub data OppositeWaypoints { index: Size }

pub OppositeWaypoints is Shown {
  fn text(self) -> Text {
    "waypoints {@index} and {@index + 1} are opposite, so add one between them to choose a route"
  }
}

// Fails for the first waypoint that's opposite the next.
pub fn refuse_opposites(waypoints: [Direction]) fails OppositeWaypoints {
  claim fails == any index in 0..waypoints.size - 1 {
    waypoints[index].distance_to(waypoints[index + 1]) >= pi - 1e-12
  }

  for index in 0..waypoints.size - 1 {
    distance = waypoints[index].distance_to(waypoints[index + 1])
    if distance >= pi - coincidence.tolerance { fail OppositeWaypoints { index } }
  }
}

pub fn legs(locator: Locator, waypoints: [Direction]) -> List<Leg> fails OppositeWaypoints {
  claim fails == any index in 0..waypoints.size - 1 {
    waypoints[index].distance_to(waypoints[index + 1]) >= pi - 1e-12
  }

  claim if succeeds {
    is_unbroken(result) and result.is_empty() == waypoints.is_empty()
  }

  claim if succeeds and waypoints.first() is some(first) {
    result[0].entry == first and result[0].cell == locator.nearest(first)
  }

  claim if succeeds and waypoints.last() is some(last) {
    result[result.size - 1].exit == last and result[result.size - 1].cell == locator.nearest(last)
  }

  claim if succeeds {
    runs_forward(result) and every leg in result { leg.cell < locator.hull.points.size }
  }

  claim if succeeds and result.last() is some(last) {
    last.exit_distance == distance_along(waypoints, waypoints.size - 1)
  }

  claim if succeeds {
    every index, waypoint in waypoints {
      if locator.nearest(waypoint) returns cell {
        is_in_at(result, cell, distance_along(waypoints, index))
      }
    }
  }

  refuse_opposites(waypoints)
  start = waypoints.first() else return []
  var trail = Trail<Leg>.starting(locator.nearest(start), (), start)
  for index in 1..waypoints.size {
    invariant trail.last().exit == waypoints[index - 1]
    invariant identical(trail.last().exit_distance, distance_along(waypoints, index - 1))
    invariant every passed in 0..index {
      if locator.nearest(waypoints[passed]) returns cell {
        is_in_at(trail.legs, cell, distance_along(waypoints, passed))
      }
    }

    travel(edit trail, locator, waypoints[index])
  }

  trail.legs
}

// Returns the legs from one waypoint to the next, which can't be opposite.
pub fn stage_between(locator: Locator, from: Direction, to: Direction) -> List<Leg> {
  claim result.size > 0 and is_unbroken(result) and runs_forward(result)
  claim result[result.size - 1].exit == to and result[result.size - 1].cell == locator.nearest(to)
  claim result[result.size - 1].exit_distance == from.distance_to(to)

  var trail = Trail<Leg>.starting(locator.nearest(from), (), from)
  travel(edit trail, locator, to)
  proof adding_to_zero(trail.last().exit_distance, from.distance_to(to))
  trail.legs
}

// The prover can't follow the arc tangent in `distance_to`, so its sign is checked at run time.
type Length = F64 where it >= 0.0

// Goes on by the shortest way to the next waypoint.
fn travel(edit trail: Trail<Leg>, locator: Locator, end: Direction) {
  claim trail.legs[0].entry == old trail.legs[0].entry
    and trail.legs[0].cell == old trail.legs[0].cell
  claim trail.last().exit == end and trail.last().cell == locator.nearest(end)
  claim identical(
    trail.last().exit_distance,
    (old trail).last().exit_distance + (old trail).last().exit.distance_to(end),
  )
  claim continues(trail.legs, old trail.legs)
  claim every index in old trail.legs.size..trail.legs.size {
    trail.legs[index].cell < locator.hull.points.size
  }

  Leg { exit: start, exit_distance: traveled, .. } = trail.last()
  length: Length = start.distance_to(end)
  var reached = 0.0
  for passage in crossing.passages(locator, start, end) {
    // The trail stays within this stage, so the last step, to its end, can't go backwards.
    invariant 0.0 <= reached <= length
    invariant trail.last().exit_distance <= traveled + reached
    invariant every index in old trail.legs.size..trail.legs.size {
      trail.legs[index].cell < locator.hull.points.size
    }

    // Rounding can put a crossing just past the end. A cell that's only touched is left out.
    distance = min(start.distance_to(passage.exit), length)
    if distance - reached > negligible_length {
      proof is_between(reached, start.distance_to(passage.exit), length)
      proof still_in_order(traveled, reached, distance)
      trail.advance(passage.cell, (), passage.exit, traveled + distance)
      reached = distance
    }
  }

  trail.advance(locator.nearest(end), (), end, traveled + length)
}

proof fn is_between(reached: F64, exit: F64, length: F64) {
  require 0.0 <= reached <= length, min(exit, length) - reached > negligible_length
  claim reached <= min(exit, length) <= length
}

proof fn adding_to_zero(sum: F64, length: F64) {
  require sum == 0.0 + length
  claim sum == length
}
