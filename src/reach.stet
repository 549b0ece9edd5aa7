// How far a cell's position serves.

import ./direction { Direction }

pub type Reach { pub readonly radians: F64 }
  claim @radians >= 0.0 and @radians.is_finite()

pub type ReachError = not_finite | negative

pub ReachError is Shown {
  fn text(self) -> Text {
    match self {
      :not_finite => "a reach has to be a finite number"
      :negative => "a reach can't be negative"
    }
  }
}

// Zero covers just the cells' positions, and pi or more covers everything.
pub fn Reach.from_radians(radians: F64) -> Reach fails ReachError {
  claim succeeds == (radians >= 0.0 and radians.is_finite())
  claim if succeeds { identical(result.radians, radians) }

  if not radians.is_finite() { fail :not_finite }
  if radians < 0.0 { fail :negative }
  Reach { radians }
}

// Whether a place is no farther than this from a position.
pub fn Reach.covers(self, position: Direction, place: Direction) -> Bool {
  position.distance_to(place) <= @radians
}

// A reach for each cell, in the order of the cells.
pub type Reaches { by_cell: List<Reach> }

// A case that holds a number names the first cell whose distance is refused.
pub type ReachesError = wrong_count | not_finite(Size) | negative(Size)

pub ReachesError is Shown {
  fn text(self) -> Text {
    match self {
      :wrong_count => "there has to be exactly one reach for each cell"
      :not_finite(cell) => "cell {cell}: {ReachError.not_finite}"
      :negative(cell) => "cell {cell}: {ReachError.negative}"
    }
  }
}

pub fn for_each_cell(cells: Size, distances: [F64]) -> Reaches fails ReachesError {
  if distances.size != cells { fail :wrong_count }

  var by_cell = List<Reach>()
  for cell, distance in distances {
    reach = Reach.from_radians(distance) catch reason {
      match reason {
        :not_finite => fail :not_finite(cell)
        :negative => fail :negative(cell)
      }
    }

    by_cell.push(reach)
  }

  Reaches { by_cell }
}

// Says how far each cell serves, whether they all have one reach or each has its own.
pub trait CellReach: Sealed {
  // Whether it's for regions with this many cells.
  fits(self, cells: Size) -> Bool uses nothing
  of_cell(self, cell: Size) -> Reach uses nothing
}

// Other programs can't name this, so they can't add a kind of reach that nothing is proved for.
trait Sealed {}

pub Reach is Sealed
pub Reaches is Sealed
pub Frozen<T: Owned + Sealed> is Sealed
pub Box<T: Sealed> is Sealed

pub Reach is CellReach {
  fn fits(self, _cells: Size) -> Bool { true }

  fn of_cell(self, _cell: Size) -> Reach {
    claim identical(result.radians, @radians)

    self
  }
}

pub Reaches is CellReach {
  fn fits(self, cells: Size) -> Bool { @by_cell.size == cells }
  fn of_cell(self, cell: Size) -> Reach { @by_cell[cell] }
}

// Callers may pass a reach that they keep in a Frozen or a Box.
pub Frozen<T: Owned + CellReach> is CellReach {
  fn fits(self, cells: Size) -> Bool { @value.fits(cells) }
  fn of_cell(self, cell: Size) -> Reach { @value.of_cell(cell) }
}

pub Box<T: CellReach> is CellReach {
  fn fits(self, cells: Size) -> Bool { @value.fits(cells) }
  fn of_cell(self, cell: Size) -> Reach { @value.of_cell(cell) }
}
