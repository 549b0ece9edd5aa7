// Sites for the tests to divide the sphere among, most of them awkward.

import globe { Direction, Regions, Site }
import math { tau }
import random { Rng }
import vectors { Vec3, vec3 }

pub fn at(latitude: F64, longitude: F64) -> Direction {
  Direction.from_degrees(latitude, longitude)
}

pub fn toward(vector: Vec3<F64>) -> Direction {
  Direction.from_vector(vector.x, vector.y, vector.z)
}

// Each site's label is its index.
pub fn divide_among(positions: [Direction]) -> Regions<Int> {
  globe.divide(List.filled_by(positions.size, index => {
    Site<Int> { label: index, position: positions[index] }
  }))
}

pub fn octahedron() -> List<Direction> {
  [at(90.0, 0.0), at(0.0, 0.0), at(0.0, 90.0), at(0.0, 180.0), at(0.0, -90.0), at(-90.0, 0.0)]
}

fn random_vector(edit rng: Rng) -> Vec3<F64> { vec3(rng.normal(), rng.normal(), rng.normal()) }

pub fn anywhere(edit rng: Rng) -> Direction { toward(random_vector(edit rng)) }

// Returns a place about `spread` radians from the center.
pub fn near(center: Direction, spread: F64, edit rng: Rng) -> Direction {
  toward(center.vector() + random_vector(edit rng) * spread)
}

// Returns a place on a coarse grid, where repeats, poles, ties and shared circles are common.
pub fn on_grid(edit rng: Rng) -> Direction {
  at(F64(rng.between(-3, 3) * 30), F64(rng.between(-6, 6) * 30))
}

pub type Layout =
  | scattered
  | cluster
  | nested_clusters
  | grid
  | fine_grid
  | lattice
  | parallel
  | meridian
  | tilted_circle
  | circle_and_center

pub fn Layout.positions(self, count: Size, edit rng: Rng) -> List<Direction> {
  center = if rng.chance(0.25) { on_grid(edit rng) } else { anywhere(edit rng) }
  spread = 10.0.powi(-rng.below(13))
  latitude = F64(rng.between(-2, 2) * 40)
  List.filled_by(count, index => match self {
    :scattered => anywhere(edit rng)
    :cluster => near(center, spread, edit rng)
    :nested_clusters => near(center, 10.0.powi(-rng.below(14)), edit rng)
    :grid => on_grid(edit rng)
    :fine_grid => at(latitude + F64(rng.below(5)) * spread, 179.0 + F64(rng.below(5)) * spread)
    :lattice => on_lattice(edit rng)
    :parallel => at(latitude, rng.float() * 360.0 * spread.sqrt())
    :meridian => at(rng.float() * 180.0 - 90.0, latitude + F64(rng.below(2) * 180))
    :tilted_circle => on_circle(center, 3.0 * spread, rng.float() * tau)
    :circle_and_center => if index == 0 { center } else { on_circle(center, spread, F64(index)) }
  })
}

fn on_lattice(edit rng: Rng) -> Direction {
  loop {
    vector = vec3(F64(rng.between(-2, 2)), F64(rng.between(-2, 2)), F64(rng.between(-2, 2)))
    if vector.length() > 0.0 { return toward(vector) }
  }
}

pub fn on_circle(center: Direction, radius: F64, turn: F64) -> Direction {
  axis = center.vector()
  across = axis.unit_perpendicular() else panic("a direction has length 1")
  toward(
    axis * radius.cos() + (across * turn.cos() + axis.cross(across) * turn.sin()) * radius.sin()
  )
}

// Returns a few sites more often than many.
pub fn Layout.regions(self, edit rng: Rng) -> Regions<Int> {
  count = 1 + rng.below(if rng.chance(0.3) { 5 } else { 30 })
  divide_among(@positions(count, edit rng))
}

// Returns a place that's likely to be among the cells, however small they are.
pub fn among(regions: Regions<Int>, edit rng: Rng) -> Direction {
  first = regions.cells[rng.below(regions.cells.size)].position
  second = regions.cells[rng.below(regions.cells.size)].position
  match rng.below(4) {
    0 => anywhere(edit rng)
    1 => on_grid(edit rng)
    2 => near(first, first.distance_to(second), edit rng)
    else => toward(first.vector() + second.vector()) catch _ { first }  // They may be opposite.
  }
}

// Returns a place like those of `among`, or else one that's on a border or a corner but for
// rounding.
pub fn awkward_place(regions: Regions<Int>, edit rng: Rng) -> Direction {
  borders = regions.borders(rng.below(regions.cells.size))
  if borders.is_empty() or rng.chance(0.4) { return among(regions, edit rng) }
  borders[rng.below(borders.size)].point_at(if rng.chance(0.5) { 0.0 } else { rng.float() })
}

// Returns the distance from a place to the nearest cell's position, by trying them all.
pub fn nearest_distance(regions: Regions<Int>, place: Direction) -> F64 {
  var least = F64.infinity()
  for cell in regions.cells { least = min(least, cell.position.distance_to(place)) }
  least
}

// Whether a place is in a cell or on its border, as far as floats can tell.
pub fn is_within(regions: Regions<Int>, cell: Size, place: Direction, slack: F64) -> Bool {
  regions.cells[cell].position.distance_to(place) <= nearest_distance(regions, place) + slack
}
