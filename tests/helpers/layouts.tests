// Sites for the tests to divide the sphere among, most of them awkward.

import globe { Direction, Regions }
import math { tau }
import random { Rng }
import vectors { vec3 }
import ./places { anywhere, at, divide_among, near, on_circle, toward }

// Returns a place on a coarse grid, where repeats, poles, ties and shared circles are common.
pub fn on_grid(edit rng: Rng) -> Direction {
  at(F64(rng.between(-3, 3) * 30), F64(rng.between(-6, 6) * 30))
}

pub type Layout =
  | scattered
  | cluster
  | nested_clusters
  | grid
  | fine_grid
  | lattice
  | parallel
  | meridian
  | tilted_circle
  | circle_and_center

pub fn Layout.positions(self, count: Size, edit rng: Rng) -> List<Direction> {
  center = if rng.chance(0.25) { on_grid(edit rng) } else { anywhere(edit rng) }
  spread = 10.0.powi(-rng.below(13))
  latitude = F64(rng.between(-2, 2) * 40)
  List.filled_by(count, index => match self {
    :scattered => anywhere(edit rng)
    :cluster => near(center, spread, edit rng)
    :nested_clusters => near(center, 10.0.powi(-rng.below(14)), edit rng)
    :grid => on_grid(edit rng)
    :fine_grid => at(latitude + F64(rng.below(5)) * spread, 179.0 + F64(rng.below(5)) * spread)
    :lattice => on_lattice(edit rng)
    :parallel => at(latitude, rng.float() * 360.0 * spread.sqrt())
    :meridian => at(rng.float() * 180.0 - 90.0, latitude + F64(rng.below(2) * 180))
    :tilted_circle => on_circle(center, 3.0 * spread, rng.float() * tau)
    :circle_and_center => if index == 0 { center } else { on_circle(center, spread, F64(index)) }
  })
}

fn on_lattice(edit rng: Rng) -> Direction {
  loop {
    vector = vec3(F64(rng.between(-2, 2)), F64(rng.between(-2, 2)), F64(rng.between(-2, 2)))
    if vector.length() > 0.0 { return toward(vector) }
  }
}

// Returns a few sites more often than many.
pub fn Layout.regions(self, edit rng: Rng) -> Regions<Int> {
  count = 1 + rng.below(if rng.chance(0.3) { 5 } else { 30 })
  divide_among(@positions(count, edit rng))
}

// Returns a place that's likely to be among the cells, however small they are.
pub fn among(regions: Regions<Int>, edit rng: Rng) -> Direction {
  first = regions.cells[rng.below(regions.cells.size)].position
  second = regions.cells[rng.below(regions.cells.size)].position
  match rng.below(4) {
    0 => anywhere(edit rng)
    1 => on_grid(edit rng)
    2 => near(first, first.distance_to(second), edit rng)
    else => toward(first.vector() + second.vector()) catch _ { first }  // They may be opposite.
  }
}

// Returns a place like those of `among`, or else one that's on a border or a corner but for
// rounding.
pub fn awkward_place(regions: Regions<Int>, edit rng: Rng) -> Direction {
  borders = regions.borders(rng.below(regions.cells.size))
  if borders.is_empty() or rng.chance(0.4) { return among(regions, edit rng) }
  borders[rng.below(borders.size)].point_at(if rng.chance(0.5) { 0.0 } else { rng.float() })
}
