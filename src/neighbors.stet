// Lists of neighbors that are mutual by construction.

// `across` has the cells that each cell borders. A border is read once, from its lower-numbered
// side, and entered for both cells. Each list comes out in ascending order.
pub fn from_borders(across: [List<Size>]) -> List<List<Size>> {
  claim result.size == across.size
  claim are_mutual(result)
  claim every list in result { list.is_sorted() }
  claim every low in 0..across.size {
    every high in low + 1..across.size { result[low].has(high) == across[low].has(high) }
  }

  var lists = List.filled(across.size, List<Size>())
  for cell, others in across {
    invariant are_mutual(lists)

    for index, other in others {
      invariant every low in 0..across.size {
        every high in low + 1..across.size {
          lists[low].has(high)
            == ((low < cell and across[low].has(high))
              or (low == cell and others[..index].has(high)))
        }
      }

      if cell < other {
        lists[cell].push(other)
        lists[other].push(cell)
      }
    }
  }

  lists.map(list => list.sorted())
}

spec fn are_mutual(lists: [List<Size>]) -> Bool {
  every cell, list in lists {
    every other in list {
      other != cell and other < lists.size and lists[other].has(cell)
    }
  }
}
