// The cells that a journey crosses.

import math { pi }
import ./coincidence
import ./crossing
import ./direction { Direction }
import ./hull { Hull }
import ./outline { negligible_length }

// The part of a journey from entering a cell to leaving it.
pub data Leg {
  // The cell's number.
  cell: Size,
  entry: Direction,
  exit: Direction,
  // In radians traveled since the first waypoint.
  entry_distance: F64,
  exit_distance: F64,
}

pub fn Leg.length(self) -> F64 { @exit_distance - @entry_distance }

// The waypoint at this index is opposite the next, so every way between them is equally short.
pub data OppositeWaypoints { index: Size }

pub OppositeWaypoints is Shown {
  fn text(self) -> Text {
    "waypoints {@index} and {@index + 1} are opposite, so add one between them to choose a route"
  }
}

pub fn legs(hull: Hull, waypoints: [Direction]) -> List<Leg> fails OppositeWaypoints {
  for index in 0..waypoints.size - 1 {
    if are_opposite(waypoints[index], waypoints[index + 1]) { fail OppositeWaypoints { index } }
  }

  start = waypoints.first() else return []
  var trail = Trail.starting(hull.nearest(start), start)
  for waypoint in waypoints[1..] { trail.travel(hull, waypoint) }
  trail.finished + [trail.current]
}

fn are_opposite(a: Direction, b: Direction) -> Bool {
  a.distance_to(b) >= pi - coincidence.tolerance
}

// A journey so far.
type Trail { finished: List<Leg>, current: Leg }

fn Trail.starting(cell: Size, start: Direction) -> Trail {
  current = Leg { cell, entry: start, exit: start, entry_distance: 0.0, exit_distance: 0.0 }
  Trail { finished: [], current }
}

// Goes on by the shortest way to the next waypoint.
fn Trail.travel(edit self, hull: Hull, end: Direction) {
  start = @current.exit
  traveled = @current.exit_distance
  length = start.distance_to(end)
  var reached = 0.0
  for passage in crossing.passages(hull, start, end) {
    // Rounding can put a crossing just past the end. A cell that's only touched is left out.
    distance = min(start.distance_to(passage.exit), length)
    if distance - reached > negligible_length {
      @advance(passage.cell, passage.exit, traveled + distance)
      reached = distance
    }
  }

  @advance(hull.nearest(end), end, traveled + length)
}

// Records that the way from the trail's end to `exit` is in this cell.
fn Trail.advance(edit self, cell: Size, exit: Direction, exit_distance: F64) {
  if cell == @current.cell {
    @current = Leg { ..@current, exit, exit_distance }
  } else {
    @finished.push(@current)
    @current = Leg {
      cell,
      entry: @current.exit,
      exit,
      entry_distance: @current.exit_distance,
      exit_distance,
    }
  }
}
