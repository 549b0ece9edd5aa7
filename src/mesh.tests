import random
import vectors { vec3 }
import /tests/helpers/examples { octahedron }
import /tests/helpers/places { at, random_vector, ring }
import ./direction

fn expect_convex_hull(mesh: Mesh) {
  expect mesh.face_count() == 2 * mesh.points.size - 4
  for index, edge in mesh.edges {
    expect mesh.edges[edge.twin].twin == index
    expect mesh.destination(edge.twin) == edge.origin
  }

  for vertex in 0..mesh.points.size {
    expect mesh.edges_from(vertex).size == mesh.edges.count(edge => edge.origin == vertex)
    expect mesh.edges_from(vertex).size >= 3
    for face in 0..mesh.face_count() {
      expect mesh.vertices(face).has(vertex) or not mesh.is_visible(face, vertex)
    }
  }
}

test "the six axes make an octahedron" {
  mesh = Mesh(octahedron().map(axis => Point(axis)))
  expect_convex_hull(mesh)
  around_pole = mesh.edges_from(0).map(edge => mesh.destination(edge))
  expect around_pole.size == 4
  for index, vertex in around_pole { expect around_pole[(index + 1) % 4] == vertex % 4 + 1 }
}

test "every point is on the hull, however tight the cluster" (seed: u32) {
  var rng = random.new(seed)
  spread = 10.0.powi(1 - rng.below(13))
  expect_convex_hull(Mesh(List.filled_by(4 + rng.below(30), _ => {
    offset = random_vector(edit rng) * spread
    Point(direction.toward(vec3(0.3, -0.5, 0.8) + offset))
  })))
}

test "a grid has a hull, in whatever order its points come" (seed: u32) {
  var rng = random.new(seed)
  var grid = [-40.0, 0.0, 40.0].flat_map(latitude => ring(latitude, 6))
  rng.shuffle(edit grid)
  places = [at(90.0, 0.0), at(-90.0, 0.0), at(1.0, 0.0), at(1.0, 90.0)] + grid
  expect_convex_hull(Mesh(places.map(place => Point(place))))
}
