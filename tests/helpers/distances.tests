// Makes reaches, from a distance in some unit or at random.

import globe { Reach, Reaches, Regions }
import math { pi }
import random { Rng }
import ./layouts { among, awkward_place }

pub const earth_radius_km = 6371.0
pub const arcsecond = pi / 648_000.0

pub fn radians(distance: F64) -> Reach { Reach.from_radians(distance) }

pub fn degrees(distance: F64) -> Reach { radians(distance.to_radians()) }

pub fn km(distance: F64) -> Reach { radians(distance / earth_radius_km) }

pub fn degrees_each(regions: Regions<Int>, distances: [F64]) -> Reaches {
  regions.reaches(distances.map(distance => distance.to_radians()))
}

// Returns a reach whose rims are likely to cross the cells' borders, to touch them, to pass through
// their corners, or to be nearly a great circle or a point.
pub fn awkward_reach(regions: Regions<Int>, edit rng: Rng) -> Reach {
  awkward_reach_of(regions, rng.below(regions.cells.size), edit rng)
}

// Returns a distance for each cell. Some are awkward for that cell, and some are another cell's, or
// a rounding error from it.
pub fn awkward_distances(regions: Regions<Int>, edit rng: Rng) -> List<F64> {
  var distances = List<F64>()
  for cell in 0..regions.cells.size {
    distances.push(match rng.below(8) {
      0 => if rng.chance(0.5) { 0.0 } else { 4.0 }
      1 => rng.choice(distances) else pi
      2 => (rng.choice(distances) else pi).nextafter(9.0)
      else => awkward_reach_of(regions, cell, edit rng).radians
    })
  }

  distances
}

fn awkward_reach_of(regions: Regions<Int>, number: Size, edit rng: Rng) -> Reach {
  cell = regions.cells[number]
  other = regions.cells[rng.choice(cell.neighbors) else 0]
  halfway = cell.position.distance_to(other.position) / 2.0
  place = awkward_place(regions, edit rng)
  distance = match rng.below(8) {
    0 => pi * rng.float()
    1 => F64(rng.below(13)) * pi / 12.0
    2 => halfway * 3.0 * rng.float()
    3 => pi - halfway * 2.0 * rng.float()
    4 => if rng.chance(0.5) { halfway } else { pi - halfway }
    5 => cell.position.distance_to(rng.choice(cell.corners) else among(regions, edit rng))
    else => regions.cells[regions.owner(place)].position.distance_to(place)
  }

  nudge = if rng.chance(0.5) { 0.0 } else { rng.normal() * 10.0.powi(-rng.between(8, 16)) }
  radians((distance + nudge).abs())
}

// Returns a cell, and two reaches for each cell that differ at most in that one's.
pub fn change_one_reach(regions: Regions<Int>, edit rng: Rng) -> (Size, Reaches, Reaches) {
  var distances = awkward_distances(regions, edit rng)
  before = regions.reaches(distances)
  changed = rng.below(distances.size)
  distances[changed] = awkward_reach(regions, edit rng).radians
  (changed, before, regions.reaches(distances))
}
