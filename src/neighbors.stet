// Each cell's neighbors, with a reach or without, in lists that are mutual by construction.

import ./hull { Hull }
import ./reach { CellReach }
import ./stretch { Cutter, CutterCache, Stretch }
import ./tiling { Tiling }

pub fn of_cells(hull: Hull, tiling: Tiling) -> List<List<Size>> {
  lists = from_borders(List.filled_by(hull.points.size, cell => tiling.cells_across(hull, cell)))
  if lists.any(list => list.size < min(2, lists.size - 1)) {
    panic("a cell is too wide to lose its borders to rounding")
  }

  lists
}

pub fn within(hull: Hull, tiling: Tiling, reach: any CellReach) -> List<List<Size>> {
  var cutters = CutterCache()
  from_borders(List.filled_by(hull.points.size, cell => {
    cutter = cutters.for_reach(reach.of_cell(cell).radians)
    across_shared(stretch.of_cell(hull, tiling, cell), cutter, reach)
  }))
}

// Returns the cells across those of a cell's borders that both it and they reach. `cutter` has the
// cell's own reach.
fn across_shared(borders: [Stretch], cutter: Cutter, reach: any CellReach) -> List<Size> {
  var across = cutter.covered(borders).filter_map(covered => {
    theirs = reach.of_cell(covered.neighbor).radians
    is_shared = theirs == cutter.reach or does_neighbor_reach(borders[covered.border], theirs)
    if is_shared { covered.neighbor } else { none }
  })

  across.dedup()  // One border can have two covered stretches.
  across
}

// A border is as far from one cell's position as from the other's, so it can be cut at the
// neighbor's reach from this side.
fn does_neighbor_reach(border: Stretch, reach: F64) -> Bool {
  not Cutter(reach).covered([border]).is_empty()
}

// `across` has the cells that each cell borders. A border is read once, from its lower-numbered
// side, and entered for both cells. Each list comes out in ascending order.
fn from_borders(across: [List<Size>]) -> List<List<Size>> {
  claim result.size == across.size
  claim are_mutual(result)
  claim every list in result { list.is_sorted() }
  claim every low in 0..across.size {
    every high in low + 1..across.size { result[low].has(high) == across[low].has(high) }
  }

  var lists = List.filled(across.size, List<Size>())
  for cell, others in across {
    invariant are_mutual(lists)

    for index, other in others {
      invariant every low in 0..across.size {
        every high in low + 1..across.size {
          lists[low].has(high)
            == ((low < cell and across[low].has(high))
              or (low == cell and others[..index].has(high)))
        }
      }

      if cell < other {
        lists[cell].push(other)
        lists[other].push(cell)
      }
    }
  }

  lists.map(list => list.sorted())
}

spec fn are_mutual(lists: [List<Size>]) -> Bool {
  every cell, list in lists {
    every other in list {
      other != cell and other < lists.size and lists[other].has(cell)
    }
  }
}
