// If three vectors point away from a place, so do all that lie between them.

import ../direction { Direction }
import ../exact { Vector, VectorValue }

pub spec fn points_away(vector: Vector, place: Direction) -> Bool {
  opaque

  place.value().vector().dot(vector.value()) < 0
}

pub spec fn all_point_away(vectors: [Vector], place: Direction) -> Bool {
  every vector in vectors { points_away(vector, place) }
}

pub fn is_behind_all(place: Direction, vectors: [Vector]) -> Bool {
  claim result == all_point_away(vectors, place)

  toward = place.exact().vector
  for vector in vectors {
    if toward.sign_along(vector) >= 0 { return false }
  }

  true
}

// Whether each vector is in the cone that has these edges, or on its surface.
pub fn encloses(edges: [Vector; 3], vectors: [Vector]) -> Bool {
  claim if result {
    every vector in vectors { stands_for(edges, vector) }
  }

  [a, b, c] = edges
  (facing_a, facing_b, facing_c) = (b.cross(c), c.cross(a), a.cross(b))
  inward = facing_a.sign_along(a)
  if inward == 0 { return false }

  for vector in vectors {
    (x, y, z) =
      (facing_a.sign_along(vector), facing_b.sign_along(vector), facing_c.sign_along(vector))
    if x == -inward or y == -inward or z == -inward or x + y + z == 0 { return false }

    prove every place: Direction {
      if all_point_away(edges, place) { points_away(vector, place) }
    } by {
      points_away_between(a, b, c, vector, place)
    }
  }

  true
}

// The vector points away from any place that all of the edges do.
pub spec fn stands_for(edges: [Vector], vector: Vector) -> Bool {
  every place: Direction {
    if all_point_away(edges, place) { points_away(vector, place) }
  }
}

proof fn points_away_between(a: Vector, b: Vector, c: Vector, vector: Vector, place: Direction) {
  spec whole = volume(b.value(), c.value(), a.value())
  spec x = volume(b.value(), c.value(), vector.value())
  spec y = volume(c.value(), a.value(), vector.value())
  spec z = volume(a.value(), b.value(), vector.value())

  require (whole > 0 and x >= 0 and y >= 0 and z >= 0)
    or (whole < 0 and x <= 0 and y <= 0 and z <= 0)
  require x + y + z != 0

  claim if points_away(a, place) and points_away(b, place) and points_away(c, place) {
    points_away(vector, place)
  }

  // The vector is a mix of the three edges, and none of its weights is negative.
  spec toward = place.value().vector()

  // Cramer's rule gives those weights, as ratios of volumes.
  cramers_rule(a.value(), b.value(), c.value(), vector.value(), toward)
  mix_is_negative(
    whole,
    x,
    y,
    z,
    toward.dot(a.value()),
    toward.dot(b.value()),
    toward.dot(c.value()),
    toward.dot(vector.value()),
  )
}

spec fn volume(a: VectorValue, b: VectorValue, c: VectorValue) -> Int { a.cross(b).dot(c) }

proof fn cramers_rule(
  a: VectorValue,
  b: VectorValue,
  c: VectorValue,
  vector: VectorValue,
  toward: VectorValue,
) {
  claim volume(b, c, a) * toward.dot(vector)
    == volume(b, c, vector) * toward.dot(a)
      + volume(c, a, vector) * toward.dot(b)
      + volume(a, b, vector) * toward.dot(c)
}

proof fn mix_is_negative(whole: Int, x: Int, y: Int, z: Int, a: Int, b: Int, c: Int, mix: Int) {
  require (whole > 0 and x >= 0 and y >= 0 and z >= 0)
    or (whole < 0 and x <= 0 and y <= 0 and z <= 0)
  require x + y + z != 0, whole * mix == x * a + y * b + z * c

  claim if a < 0 and b < 0 and c < 0 { mix < 0 }
}
