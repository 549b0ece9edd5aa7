// Makes places and divides the sphere among them. The scripts in test/ use this too, and they can't
// import a .tests file.

import globe { Direction, Regions, Site }
import random { Rng }
import vectors { Vec3, vec3 }

pub fn at(latitude: F64, longitude: F64) -> Direction {
  Direction.from_degrees(latitude, longitude)
}

pub fn toward(vector: Vec3<F64>) -> Direction {
  Direction.from_vector(vector.x, vector.y, vector.z)
}

pub fn random_vector(edit rng: Rng) -> Vec3<F64> { vec3(rng.normal(), rng.normal(), rng.normal()) }

pub fn anywhere(edit rng: Rng) -> Direction { toward(random_vector(edit rng)) }

// Returns a place about `spread` radians from the center.
pub fn near(center: Direction, spread: F64, edit rng: Rng) -> Direction {
  toward(center.vector() + random_vector(edit rng) * spread)
}

pub fn on_circle(center: Direction, radius: F64, turn: F64) -> Direction {
  axis = center.vector()
  across = axis.unit_perpendicular() else panic("a direction has length 1")
  toward(
    axis * radius.cos() + (across * turn.cos() + axis.cross(across) * turn.sin()) * radius.sin()
  )
}

// Returns places on a parallel, in equal steps east from longitude 0. They take up `span` degrees,
// with one step after the last.
pub fn ring(latitude: F64, count: Size, span: F64 = 360.0) -> List<Direction> {
  List.filled_by(count, index => at(latitude, span * F64(index) / F64(count)))
}

// Each site's label is its index.
pub fn divide_among(positions: [Direction]) -> Regions<Int> {
  globe.divide(List.filled_by(positions.size, index => {
    Site<Int> { label: index, position: positions[index] }
  }))
}
