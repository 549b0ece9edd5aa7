// The cells that a journey crosses, and where it's covered.

import ./course { Course }
import ./direction { Direction }
import ./hull { Hull }
import ./journey { Leg, OppositeWaypoints }
import ./reach { Reach }

// The part of a journey that's in one cell, and is either all covered or all uncovered.
pub data MarkedLeg {
  // The number of the nearest cell, whether or not it's within reach.
  cell: Size,
  is_covered: Bool,
  entry: Direction,
  exit: Direction,
  // In radians traveled since the first waypoint.
  entry_distance: F64,
  exit_distance: F64,
}

pub fn MarkedLeg.length(self) -> F64 { @exit_distance - @entry_distance }

pub fn legs(hull: Hull, waypoints: [Direction], reach: Reach) -> List<MarkedLeg>
    fails OppositeWaypoints {
  start = waypoints.first() else return []
  cell = hull.nearest(start)
  var trail = Trail.starting(cell, reach.covers(hull.points[cell].direction, start), start)
  for index in 1..waypoints.size {
    stage = journey.legs(hull, [waypoints[index - 1], waypoints[index]]) catch _ {
      fail OppositeWaypoints { index: index - 1 }
    }

    trail.travel(hull, stage, reach)
  }

  trail.legs
}

// A journey so far.
type Trail { legs: List<MarkedLeg> }

fn Trail.starting(cell: Size, is_covered: Bool, start: Direction) -> Trail {
  leg = MarkedLeg {
    cell,
    is_covered,
    entry: start,
    exit: start,
    entry_distance: 0.0,
    exit_distance: 0.0,
  }

  Trail { legs: [leg] }
}

fn Trail.last(self) -> MarkedLeg { @legs[@legs.size - 1] }

// Goes on to the next waypoint, by the legs of the journey to it from the last one.
fn Trail.travel(edit self, hull: Hull, stage: [Leg], reach: Reach) {
  end = stage[stage.size - 1]
  is_end_covered = reach.covers(hull.points[end.cell].direction, end.exit)
  course = Course(stage[0].entry, end.exit)
  traveled = @last().exit_distance
  for index, leg in stage {
    // A leg that's all on the rim could have either mark, so it takes one that adds no other leg.
    var is_covered = if index == stage.size - 1 { is_end_covered } else { @last().is_covered }
    site = hull.points[leg.cell].direction
    for run in course.runs(leg.entry_distance, leg.exit_distance, site, reach.radians) {
      is_covered = run.is_covered
      if run.until < leg.exit_distance {
        @advance(leg.cell, is_covered, course.place_at(run.until), traveled + run.until)
      }
    }

    @advance(leg.cell, is_covered, leg.exit, traveled + leg.exit_distance)
  }

  @advance(end.cell, is_end_covered, end.exit, traveled + end.exit_distance)
}

// Records that the way from the trail's end to `exit` is in this cell, and has this mark.
fn Trail.advance(edit self, cell: Size, is_covered: Bool, exit: Direction, exit_distance: F64) {
  last = @last()
  if cell == last.cell and is_covered == last.is_covered {
    @legs[@legs.size - 1] = MarkedLeg { ..last, exit, exit_distance }
  } else {
    @legs.push(MarkedLeg {
      cell,
      is_covered,
      entry: last.exit,
      exit,
      entry_distance: last.exit_distance,
      exit_distance,
    })
  }
}
