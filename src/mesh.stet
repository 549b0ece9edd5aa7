// The convex hull of points on a sphere, as triangles, built a point at a time.

import ./point { Point, Target }

// Face f has the edges 3f, 3f + 1 and 3f + 2, counterclockwise as seen from outside. An edge's twin
// joins the same points the other way, in the next face.
type Edge { origin: Size, twin: Size }

// `leaving` has an edge out of each point.
pub type Mesh { points: List<Point>, edges: List<Edge>, leaving: List<Size> }

pub fn face_of(edge: Size) -> Size { edge / 3 }

fn next(edge: Size) -> Size {
  if edge % 3 == 2 { edge - 2 } else { edge + 1 }
}

fn previous(edge: Size) -> Size {
  if edge % 3 == 0 { edge + 2 } else { edge - 1 }
}

// The points must all differ, and the first four can't be on one circle. It's fastest if each point
// is near the one before it.
pub fn Mesh.new(take points: List<Point>) -> Mesh {
  require points.size >= 4

  // It starts as two triangles, back to back.
  edges =
    [(0, 5), (1, 4), (2, 3), (0, 2), (2, 1), (1, 0)].map(((origin, twin)) => Edge { origin, twin })
  var mesh = Mesh { points, edges, leaving: [0, 1, 2] }
  for added in 3..mesh.points.size { mesh.add(added) }
  mesh
}

pub fn Mesh.face_count(self) -> Size { @edges.size / 3 }

pub fn Mesh.vertices(self, face: Size) -> [Size; 3] {
  [@edges[3 * face].origin, @edges[3 * face + 1].origin, @edges[3 * face + 2].origin]
}

pub fn Mesh.destination(self, edge: Size) -> Size { @edges[next(edge)].origin }

// Returns the edges out of a point, counterclockwise. Each one's face lies between it and the next.
pub fn Mesh.edges_from(self, vertex: Size) -> List<Size> {
  var found = List<Size>()
  _ = @find_edge_from(vertex, edge => {
    found.push(edge)
    false
  })

  found
}

fn Mesh.find_edge_from(self, vertex: Size, matches: fn(Size) -> Bool) -> Size? {
  var edge = @leaving[vertex]
  while not matches(edge) {
    edge = @edges[previous(edge)].twin
    if edge == @leaving[vertex] { return none }
  }

  edge
}

fn Mesh.is_visible(self, face: Size, viewer: Size) -> Bool {
  [a, b, c] = @vertices(face)
  @points[viewer].side_of_circle(@points[a], @points[b], @points[c]) == :inside
}

// Walks from the last point that was added to the one that's nearest to `added`.
fn Mesh.nearest_to(self, added: Size) -> Size {
  target = Target(@points[added].direction)
  var nearest: Size = added - 1
  loop {
    closer = @find_edge_from(nearest, edge => {
      target.side_of_border(@points[nearest], @points[@destination(edge)]) == :outside
    }) else return nearest

    nearest = @destination(closer)
  }
}

// Replaces the faces that a new point can see with a fan of faces around it.
fn Mesh.add(edit self, added: Size) {
  seen = @find_edge_from(@nearest_to(added), edge => @is_visible(face_of(edge), added))
    else panic("a point on a sphere sees a face of its nearest neighbor")

  // No point on a sphere is ever hidden, so the visible faces surround none. The search thus meets
  // each of them once, and meets the edges of their rim in order.
  var faces: List<Size> = [face_of(seen)], rim = List<Edge>()
  var pending: List<Size> = [previous(seen), next(seen), seen]
  while pending.pop() is some(edge) {
    twin = @edges[edge].twin
    if @is_visible(face_of(twin), added) {
      faces.push(face_of(twin))
      pending.extend([previous(twin), next(twin)])
    } else {
      rim.push(@edges[edge])
    }
  }

  // The fan has two more faces than the hole that it fills.
  faces.extend([@face_count(), @face_count() + 1])
  @edges.grow_by(6, Edge { origin: added, twin: 0 })
  for index, edge in rim {
    following = (index + 1) % rim.size
    (base, next_base) = (3 * faces[index], 3 * faces[following])
    @edges[base] = edge
    @edges[edge.twin].twin = base
    @edges[base + 1] = Edge { origin: rim[following].origin, twin: next_base + 2 }
    @edges[next_base + 2] = Edge { origin: added, twin: base + 1 }
    @leaving[edge.origin] = base
  }

  @leaving.push(3 * faces[0] + 2)
}
