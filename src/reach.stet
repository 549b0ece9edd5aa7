// How far a cell's position serves.

import ./direction { Direction }

pub type Reach { pub readonly radians: F64 }
  claim @radians >= 0.0 and @radians.is_finite()

pub type ReachError = not_finite | negative

pub ReachError is Shown {
  fn text(self) -> Text {
    match self {
      :not_finite => "a reach has to be a finite number"
      :negative => "a reach can't be negative"
    }
  }
}

// Zero covers just the cells' positions, and pi or more covers everything.
pub fn Reach.from_radians(radians: F64) -> Reach fails ReachError {
  claim succeeds == (radians >= 0.0 and radians.is_finite())
  claim if succeeds { identical(result.radians, radians) }

  if not radians.is_finite() { fail :not_finite }
  if radians < 0.0 { fail :negative }
  Reach { radians }
}

// Whether a place is no farther than this from a position.
pub fn Reach.covers(self, position: Direction, place: Direction) -> Bool {
  position.distance_to(place) <= @radians
}
