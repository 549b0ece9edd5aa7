// Joins the pieces of a journey into legs of either kind.

import ./direction { Direction }
import ./leg { Leg, Marked, is_unbroken, runs_forward }

// A journey so far.
pub type Trail<L: Marked> { pub readonly legs: List<L> }
  claim @legs.size > 0 and is_unbroken(@legs) and runs_forward(@legs)

pub fn Trail.starting(cell: Size, mark: L.Mark, start: Direction) -> Trail<L> {
  first = Leg { cell, entry: start, exit: start, entry_distance: 0.0, exit_distance: 0.0 }
  Trail { legs: [L.with_mark(first, mark)] }
}

pub fn Trail.last(self) -> L { @legs[@legs.size - 1] }

// Records that the way from the trail's end to `exit` is in this cell, and has this mark.
pub fn Trail.advance(edit self, cell: Size, mark: L.Mark, exit: Direction, exit_distance: F64) {
  proved require exit_distance >= @last().plain().exit_distance
  claim continues(@legs, old @legs) and identical(@last().plain().exit_distance, exit_distance)
  claim @last().plain().cell == cell and @last().mark() == mark and @last().plain().exit == exit

  last = @last().plain()
  if cell == last.cell and mark == @last().mark() {
    @legs[@legs.size - 1] = L.with_mark(Leg { ..last, exit, exit_distance }, mark)
  } else {
    next = Leg { cell, entry: last.exit, exit, entry_distance: last.exit_distance, exit_distance }
    @legs.push(L.with_mark(next, mark))
  }
}

// Whether the later legs keep all of the earlier ones, though the last may go on.
pub spec fn continues<L: Marked>(later: [L], earlier: [L]) -> Bool {
  earlier.size <= later.size and every index, leg in earlier {
    spec (was, now) = (leg.plain(), later[index].plain())
    now.cell == was.cell
      and later[index].mark() == leg.mark()
      and now.entry == was.entry
      and now.entry_distance == was.entry_distance
      and now.exit_distance >= was.exit_distance
  }
}

pub proof fn still_in_order(traveled: F64, near: F64, far: F64) {
  require traveled >= 0.0, 0.0 <= near <= far
  claim traveled + near <= traveled + far
}
