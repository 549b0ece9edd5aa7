// Splits a journey's legs where it goes out of reach or comes back, and marks each.

import math { pi }
import ./course { Course, Run }
import ./direction { Direction }
import ./hull { Hull }
import ./journey { OppositeWaypoints }
import ./leg { Leg, MarkedLeg, distance_along, is_marked_at, is_unbroken, runs_forward }
import ./reach { CellReach }
import ./search/locator { Locator }
import ./trail { Trail, continues, still_in_order }

pub fn legs(locator: Locator, waypoints: [Direction], reach: any CellReach) -> List<MarkedLeg>
    fails OppositeWaypoints {
  claim fails == any index in 0..waypoints.size - 1 {
    waypoints[index].distance_to(waypoints[index + 1]) >= pi - 1e-12
  }

  claim if succeeds {
    is_unbroken(result) and runs_forward(result) and result.is_empty() == waypoints.is_empty()
  }

  claim if succeeds and waypoints.first() is some(first) { result[0].entry == first }
  claim if succeeds and waypoints.last() is some(last) {
    result[result.size - 1].exit == last
      and result[result.size - 1].exit_distance == distance_along(waypoints, waypoints.size - 1)
  }

  claim if succeeds {
    every index, waypoint in waypoints {
      if locator.nearest(waypoint) returns cell {
        spec is_covered = reach.of_cell(cell).covers(locator.hull.points[cell].direction, waypoint)
        is_marked_at(result, cell, is_covered, distance_along(waypoints, index))
      }
    }
  }

  journey.refuse_opposites(waypoints)
  start = waypoints.first() else return []
  cell = locator.nearest(start)
  is_start_covered = reach.of_cell(cell).covers(locator.hull.points[cell].direction, start)
  var trail = Trail<MarkedLeg>.starting(cell, is_start_covered, start)
  for index in 1..waypoints.size {
    invariant every passed in 0..index {
      if locator.nearest(waypoints[passed]) returns owner {
        spec is_covered =
          reach.of_cell(owner).covers(locator.hull.points[owner].direction, waypoints[passed])
        is_marked_at(trail.legs, owner, is_covered, distance_along(waypoints, passed))
      }
    }

    (from, to) = (waypoints[index - 1], waypoints[index])
    stage = journey.stage_between(locator, from, to)
    proof same_sum(
      trail.last().exit_distance,
      distance_along(waypoints, index - 1),
      stage[stage.size - 1].exit_distance,
      from.distance_to(to),
    )

    travel(edit trail, locator.hull, stage, reach)
  }

  trail.legs
}

// Goes on to the next waypoint, by the legs of the journey to it from the last one.
fn travel(edit trail: Trail<MarkedLeg>, hull: Hull, stage: [Leg], reach: any CellReach) {
  proved require stage.size > 0 and is_unbroken(stage) and runs_forward(stage)

  spec goal = stage[stage.size - 1]
  claim continues(trail.legs, old trail.legs)
  claim trail.last().exit == goal.exit and trail.last().cell == goal.cell
  claim trail.last().is_covered
    == reach.of_cell(goal.cell).covers(hull.points[goal.cell].direction, goal.exit)
  claim identical(trail.last().exit_distance, (old trail).last().exit_distance + goal.exit_distance)

  end = stage[stage.size - 1]
  is_end_covered = reach.of_cell(end.cell).covers(hull.points[end.cell].direction, end.exit)
  course = Course(stage[0].entry, end.exit)
  traveled = trail.last().exit_distance
  for index, leg in stage {
    invariant if index == 0 {
      identical(trail.last().exit_distance, traveled)
    } else {
      identical(trail.last().exit_distance, traveled + stage[index - 1].exit_distance)
    }

    // A leg that's all on the rim could have either mark, so it takes one that adds no other leg.
    rim_mark = if index == stage.size - 1 { is_end_covered } else { trail.last().is_covered }
    site = hull.points[leg.cell].direction
    runs = course.runs(leg.entry_distance, leg.exit_distance, site, reach.of_cell(leg.cell).radians)
    follow(edit trail, leg, runs, rim_mark, course, traveled)
  }

  proof still_in_order(traveled, end.exit_distance, end.exit_distance)
  trail.advance(end.cell, is_end_covered, end.exit, traveled + end.exit_distance)
}

// Goes along one leg of a stage that began after this much had been traveled.
fn follow(
  edit trail: Trail<MarkedLeg>,
  leg: Leg,
  runs: [Run],
  rim_mark: Bool,
  course: Course,
  traveled: F64,
) {
  proved require traveled >= 0.0, 0.0 <= leg.entry_distance <= leg.exit_distance
  proved require trail.last().exit_distance <= traveled + leg.entry_distance
  claim continues(trail.legs, old trail.legs)
  claim identical(trail.last().exit_distance, traveled + leg.exit_distance)

  var reached = leg.entry_distance
  for run in runs {
    invariant 0.0 <= reached <= leg.exit_distance
      and trail.last().exit_distance <= traveled + reached

    // The last run goes on to the leg's own exit.
    if reached < run.until < leg.exit_distance {
      proof still_in_order(traveled, reached, run.until)
      trail.advance(leg.cell, run.is_covered, course.place_at(run.until), traveled + run.until)
      reached = run.until
    }
  }

  last_mark = runs.last()?.is_covered else rim_mark
  trail.advance(leg.cell, last_mark, leg.exit, traveled + leg.exit_distance)
}

// Equal floats can differ in the sign of zero.
proof fn same_sum(a: F64, same_a: F64, b: F64, same_b: F64) {
  require a == same_a, b == same_b, a >= 0.0, b >= 0.0
  claim a + b == same_a + same_b
}
