import random
import /tests/helpers/places { anywhere, on_circle }
import ./point { Point }

// Rounding scatters these sites' corners in a long chain, whose links are negligibly short.
test "merging never moves a corner by more than 1e-14" (seed: u32) {
  var rng = random.new(seed)
  (center, step) = (anywhere(edit rng), 0.02 + 0.13 * rng.float())
  hull = Hull(List.filled_by(40, index => Point(on_circle(center, 1.0, F64(index) * step))))
  tiling = Tiling(hull)
  for face, [a, b, c] in hull.faces {
    corner = point.circle_center(hull.points[a], hull.points[b], hull.points[c])
    expect (tiling.corners[face].vector() - corner.vector()).length() <= 1e-14
  }
}
