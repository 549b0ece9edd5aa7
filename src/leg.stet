// The legs of a journey, with a reach or without, and the words that claims use for them.

import ./direction { Direction }

// The part of a journey from entering a cell to leaving it.
pub data Leg {
  // The cell's number.
  cell: Size,
  entry: Direction,
  exit: Direction,
  // In radians traveled since the first waypoint.
  entry_distance: F64,
  exit_distance: F64,
}

pub fn Leg.length(self) -> F64 { @exit_distance - @entry_distance }

// The part of a journey that's in one cell, and is either all covered or all uncovered.
pub data MarkedLeg {
  // The number of the nearest cell, whether or not it's within reach.
  cell: Size,
  is_covered: Bool,
  entry: Direction,
  exit: Direction,
  // In radians traveled since the first waypoint.
  entry_distance: F64,
  exit_distance: F64,
}

pub fn MarkedLeg.length(self) -> F64 { @exit_distance - @entry_distance }

// Either kind of leg is a plain one with a mark, though a Leg's own mark says nothing.
internal trait Marked: Plain {
  type Mark: Plain + Equal
  plain(self) -> Leg uses nothing
  mark(self) -> Self.Mark uses nothing
  with_mark(leg: Leg, mark: Self.Mark) -> Self uses nothing
}

pub Leg is Marked {
  Mark = ()
  fn plain(self) -> Leg { self }
  fn mark(self) -> () { () }
  fn with_mark(leg: Leg, _mark: ()) -> Leg { leg }
}

// Both the claims and the code read a leg through `plain` and `mark`, so each has its own claim.
pub MarkedLeg is Marked {
  Mark = Bool

  fn plain(self) -> Leg {
    claim result.cell == @cell and result.entry == @entry and result.exit == @exit
    claim identical(result.entry_distance, @entry_distance)
    claim identical(result.exit_distance, @exit_distance)

    MarkedLeg { cell, entry, exit, entry_distance, exit_distance, .. } = self
    Leg { cell, entry, exit, entry_distance, exit_distance }
  }

  fn mark(self) -> Bool {
    claim result == @is_covered

    @is_covered
  }

  fn with_mark(leg: Leg, is_covered: Bool) -> MarkedLeg {
    Leg { cell, entry, exit, entry_distance, exit_distance } = leg
    MarkedLeg { cell, is_covered, entry, exit, entry_distance, exit_distance }
  }
}

// Each leg starts just where the one before it ends, and has another cell or another mark.
pub spec fn is_unbroken<L: Marked>(legs: [L]) -> Bool {
  every index in 1..legs.size {
    spec (before, leg) = (legs[index - 1].plain(), legs[index].plain())
    leg.entry == before.exit
      and identical(leg.entry_distance, before.exit_distance)
      and (leg.cell != before.cell or legs[index].mark() != legs[index - 1].mark())
  }
}

// Distances start at 0, and no leg ends before it starts.
pub spec fn runs_forward<L: Marked>(legs: [L]) -> Bool {
  (legs.is_empty() or legs[0].plain().entry_distance == 0.0) and every leg in legs {
    0.0 <= leg.plain().entry_distance <= leg.plain().exit_distance
  }
}

// Returns the length of the route from the first waypoint to the one at this index.
pub spec fn distance_along(waypoints: [Direction], index: Int) -> F64 {
  if index <= 0 or index >= waypoints.size { return 0.0 }
  distance_along(waypoints, index - 1) + waypoints[index - 1].distance_to(waypoints[index])
}

// Whether the journey is in this cell when it has gone this far.
pub spec fn is_in_at(legs: [Leg], cell: Size, distance: F64) -> Bool {
  any leg in legs {
    leg.cell == cell and leg.entry_distance <= distance <= leg.exit_distance
  }
}

// Whether the journey has this cell and this mark when it has gone this far.
pub spec fn is_marked_at(legs: [MarkedLeg], cell: Size, is_covered: Bool, distance: F64) -> Bool {
  any leg in legs {
    leg.cell == cell
      and leg.is_covered == is_covered
      and leg.entry_distance <= distance <= leg.exit_distance
  }
}
