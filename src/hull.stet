// Which sites are joined on their convex hull, for any number of sites in any layout.

import vectors { vec3 }
import ./curve
import ./direction
import ./mesh { Mesh }
import ./point { Point }

// An edge of the hull, as seen from one of its ends. Its face lies between it and the next spoke.
pub data Spoke { neighbor: Size, face: Size }

// Each site's spokes run counterclockwise. A face is three sites that run counterclockwise around a
// circle with no site inside it, and several faces may have the same circle. With fewer than three
// sites there are no faces, and a spoke's `face` means nothing.
pub type Hull {
  pub readonly points: List<Point>,
  pub readonly spokes: List<List<Spoke>>,
  pub readonly faces: List<[Size; 3]>,
}
  claim @points.size > 0

// The points must all differ.
pub fn Hull.new(take points: List<Point>) -> Hull {
  require points.size > 0

  claim identical(result.points, points)

  spokes = List.filled(points.size, List<Spoke>())
  var hull = Hull { points, spokes, faces: [] }
  if hull.points.size == 2 {
    for site in 0..2 {
      hull.spokes[site].push(Spoke { neighbor: 1 - site, face: 0 })
    }
  } else if hull.points.size > 2 {
    hull.join(curve.insertion_order(hull.points))
  }

  hull
}

// Joins three or more sites, adding them in this order.
fn Hull.join(edit self, take order: List<Size>) {
  var vertices = order.map(site => @points[site])
  (a, b, c) = (vertices[0], vertices[1], vertices[2])
  if vertices[3..].find_where(other => other.side_of_circle(a, b, c) != :on) is some(offset) {
    vertices.swap(3, 3 + offset)
    order.swap(3, 3 + offset)
    @read_mesh(Mesh(vertices), order)
    return
  }

  // Sites on one circle have a flat hull. So they become the base of a cone, whose tip is then
  // pressed flat.
  tip = point_off_circle(a, b, c)
  top = if tip.side_of_circle(a, b, c) == :inside {
    [order[0], order[1], order[2]]
  } else {
    [order[0], order[2], order[1]]
  }

  tip_site = @points.size
  vertices.insert(3, tip)
  order.insert(3, tip_site)
  @spokes.push([])
  @read_mesh(Mesh(vertices), order)

  for spoke in @spokes.remove(tip_site) {
    @faces[spoke.face] = top
    @spokes[spoke.neighbor].retain(other => other.neighbor != tip_site)
  }
}

// `sites` says which site each of the mesh's points is.
fn Hull.read_mesh(edit self, solid: Mesh, sites: [Size]) {
  for vertex, site in sites {
    @spokes[site] = solid.edges_from(vertex).map(edge => {
      Spoke { neighbor: sites[solid.destination(edge)], face: mesh.face_of(edge) }
    })
  }

  @faces = List.filled_by(solid.face_count(), face => {
    [a, b, c] = solid.vertices(face)
    [sites[a], sites[b], sites[c]]
  })
}

fn point_off_circle(a: Point, b: Point, c: Point) -> Point {
  for axis in [
    vec3(0.0, 0.0, 1.0),
    vec3(0.0, 0.0, -1.0),
    vec3(1.0, 0.0, 0.0),
    vec3(0.0, 1.0, 0.0),
  ] {
    candidate = Point(direction.toward(axis))
    if candidate.side_of_circle(a, b, c) != :on { return candidate }
  }

  panic("no circle passes through all four")
}
