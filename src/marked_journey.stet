// The cells that a journey crosses, and where it's covered.

import math { pi }
import ./course { Course, Run }
import ./direction { Direction }
import ./journey { Leg, OppositeWaypoints, distance_along }
import ./reach { CellReach }
import ./search/locator { Locator }

// The part of a journey that's in one cell, and is either all covered or all uncovered.
pub data MarkedLeg {
  // The number of the nearest cell, whether or not it's within reach.
  cell: Size,
  is_covered: Bool,
  entry: Direction,
  exit: Direction,
  // In radians traveled since the first waypoint.
  entry_distance: F64,
  exit_distance: F64,
}

pub fn MarkedLeg.length(self) -> F64 { @exit_distance - @entry_distance }

pub fn legs(locator: Locator, waypoints: [Direction], reach: any CellReach) -> List<MarkedLeg>
    fails OppositeWaypoints {
  claim fails == any index in 0..waypoints.size - 1 {
    waypoints[index].distance_to(waypoints[index + 1]) >= pi - 1e-12
  }

  claim if succeeds {
    is_unbroken(result) and runs_forward(result) and result.is_empty() == waypoints.is_empty()
  }

  claim if succeeds and waypoints.first() is some(first) { result[0].entry == first }
  claim if succeeds and waypoints.last() is some(last) {
    result[result.size - 1].exit == last
      and result[result.size - 1].exit_distance == distance_along(waypoints, waypoints.size - 1)
  }

  claim if succeeds {
    every index, waypoint in waypoints {
      if locator.nearest(waypoint) returns cell {
        spec is_covered = reach.of_cell(cell).covers(locator.hull.points[cell].direction, waypoint)
        is_marked_at(result, cell, is_covered, distance_along(waypoints, index))
      }
    }
  }

  start = waypoints.first() else return []
  cell = locator.nearest(start)
  is_start_covered = reach.of_cell(cell).covers(locator.hull.points[cell].direction, start)
  var trail = Trail.starting(cell, is_start_covered, start)
  for index in 1..waypoints.size {
    invariant every passed in 0..index - 1 {
      not waypoints[passed].distance_to(waypoints[passed + 1]) >= pi - 1e-12
    }

    invariant every passed in 0..index {
      if locator.nearest(waypoints[passed]) returns owner {
        spec is_covered =
          reach.of_cell(owner).covers(locator.hull.points[owner].direction, waypoints[passed])
        is_marked_at(trail.legs, owner, is_covered, distance_along(waypoints, passed))
      }
    }

    (from, to) = (waypoints[index - 1], waypoints[index])
    stage = stage_between(locator, from, to) else fail OppositeWaypoints { index: index - 1 }
    proof same_sum(
      trail.last().exit_distance,
      distance_along(waypoints, index - 1),
      stage[stage.size - 1].exit_distance,
      from.distance_to(to),
    )

    trail.travel(locator, stage, reach)
  }

  trail.legs
}

// Returns the legs from one waypoint to the next, with no reach, or none if they're opposite.
fn stage_between(locator: Locator, from: Direction, to: Direction) -> List<Leg>? {
  claim (result is none) == (from.distance_to(to) >= pi - 1e-12)
  claim if result is some(stage) {
    stage.size > 0
      and journey.is_unbroken(stage)
      and journey.runs_forward(stage)
      and stage[stage.size - 1].exit == to
      and stage[stage.size - 1].cell == locator.nearest(to)
      and stage[stage.size - 1].exit_distance == from.distance_to(to)
  }

  stage = journey.legs(locator, [from, to]) catch _ { return none }
  proof adding_to_zero(stage[stage.size - 1].exit_distance, from.distance_to(to))
  stage
}

// Each leg starts just where the one before it ends, and has another cell or the other mark.
pub spec fn is_unbroken(legs: [MarkedLeg]) -> Bool {
  every index in 1..legs.size {
    spec (before, leg) = (legs[index - 1], legs[index])
    leg.entry == before.exit
      and identical(leg.entry_distance, before.exit_distance)
      and (leg.cell != before.cell or leg.is_covered != before.is_covered)
  }
}

// Distances start at 0, and no leg ends before it starts.
pub spec fn runs_forward(legs: [MarkedLeg]) -> Bool {
  (legs.is_empty() or legs[0].entry_distance == 0.0)
    and every leg in legs { 0.0 <= leg.entry_distance <= leg.exit_distance }
}

// Whether the journey has this cell and this mark when it has gone this far.
pub spec fn is_marked_at(legs: [MarkedLeg], cell: Size, is_covered: Bool, distance: F64) -> Bool {
  any leg in legs {
    leg.cell == cell
      and leg.is_covered == is_covered
      and leg.entry_distance <= distance <= leg.exit_distance
  }
}

// Whether the later legs keep all of the earlier ones, though the last may go on.
spec fn continues(later: [MarkedLeg], earlier: [MarkedLeg]) -> Bool {
  earlier.size <= later.size and every index, leg in earlier {
    later[index].cell == leg.cell
      and later[index].is_covered == leg.is_covered
      and later[index].entry == leg.entry
      and later[index].entry_distance == leg.entry_distance
      and later[index].exit_distance >= leg.exit_distance
  }
}

// A journey so far.
type Trail { legs: List<MarkedLeg> }
  claim @legs.size > 0 and is_unbroken(@legs) and runs_forward(@legs)

fn Trail.starting(cell: Size, is_covered: Bool, start: Direction) -> Trail {
  leg = MarkedLeg {
    cell,
    is_covered,
    entry: start,
    exit: start,
    entry_distance: 0.0,
    exit_distance: 0.0,
  }

  Trail { legs: [leg] }
}

fn Trail.last(self) -> MarkedLeg { @legs[@legs.size - 1] }

// Goes on to the next waypoint, by the legs of the journey to it from the last one.
fn Trail.travel(edit self, locator: Locator, stage: [Leg], reach: any CellReach) {
  proved require stage.size > 0 and journey.is_unbroken(stage) and journey.runs_forward(stage)

  spec goal = stage[stage.size - 1]
  claim continues(@legs, old @legs)
  claim @last().exit == goal.exit and @last().cell == goal.cell
  claim @last().is_covered
    == reach.of_cell(goal.cell).covers(locator.hull.points[goal.cell].direction, goal.exit)
  claim identical(@last().exit_distance, (old self).last().exit_distance + goal.exit_distance)

  end = stage[stage.size - 1]
  is_end_covered = reach.of_cell(end.cell).covers(locator.hull.points[end.cell].direction, end.exit)
  course = Course(stage[0].entry, end.exit)
  traveled = @last().exit_distance
  for index, leg in stage {
    invariant if index == 0 {
      identical(@last().exit_distance, traveled)
    } else {
      identical(@last().exit_distance, traveled + stage[index - 1].exit_distance)
    }

    // A leg that's all on the rim could have either mark, so it takes one that adds no other leg.
    rim_mark = if index == stage.size - 1 { is_end_covered } else { @last().is_covered }
    site = locator.hull.points[leg.cell].direction
    runs = course.runs(leg.entry_distance, leg.exit_distance, site, reach.of_cell(leg.cell).radians)
    @follow(leg, runs, rim_mark, course, traveled)
  }

  proof journey.still_in_order(traveled, end.exit_distance, end.exit_distance)
  @advance(end.cell, is_end_covered, end.exit, traveled + end.exit_distance)
}

// Goes along one leg of a stage that began after this much had been traveled.
fn Trail.follow(edit self, leg: Leg, runs: [Run], rim_mark: Bool, course: Course, traveled: F64) {
  proved require traveled >= 0.0, 0.0 <= leg.entry_distance <= leg.exit_distance
  proved require @last().exit_distance <= traveled + leg.entry_distance
  claim continues(@legs, old @legs)
  claim identical(@last().exit_distance, traveled + leg.exit_distance)

  var reached = leg.entry_distance
  for run in runs {
    invariant 0.0 <= reached <= leg.exit_distance and @last().exit_distance <= traveled + reached

    // The last run goes on to the leg's own exit.
    if reached < run.until < leg.exit_distance {
      proof journey.still_in_order(traveled, reached, run.until)
      @advance(leg.cell, run.is_covered, course.place_at(run.until), traveled + run.until)
      reached = run.until
    }
  }

  @advance(leg.cell, runs.last()?.is_covered else rim_mark, leg.exit, traveled + leg.exit_distance)
}

// Records that the way from the trail's end to `exit` is in this cell, and has this mark.
fn Trail.advance(edit self, cell: Size, is_covered: Bool, exit: Direction, exit_distance: F64) {
  proved require exit_distance >= @last().exit_distance
  claim continues(@legs, old @legs) and identical(@last().exit_distance, exit_distance)
  claim @last().cell == cell and @last().is_covered == is_covered and @last().exit == exit

  last = @last()
  if cell == last.cell and is_covered == last.is_covered {
    @legs[@legs.size - 1] = MarkedLeg { ..last, exit, exit_distance }
  } else {
    @legs.push(MarkedLeg {
      cell,
      is_covered,
      entry: last.exit,
      exit,
      entry_distance: last.exit_distance,
      exit_distance,
    })
  }
}

// Equal floats can differ in the sign of zero.
proof fn same_sum(a: F64, same_a: F64, b: F64, same_b: F64) {
  require a == same_a, b == same_b, a >= 0.0, b >= 0.0
  claim a + b == same_a + same_b
}

proof fn adding_to_zero(sum: F64, length: F64) {
  require sum == 0.0 + length
  claim sum == length
}
