// An aid to speed, which names the places whose nearest site is worth finding ahead of time.
//
// A search visits every site that ties for nearest. Sites that tie are on one circle, and rounding
// only keeps many on a parallel or a meridian, so it's only slow at the poles of those.

import vectors { vec3 }
import ../direction { Direction }
import ../hull { Hull }

// Returns the two poles that all parallels share, and those of each meridian that has a face.
//
// That's at most six places, so every lookup can afford to go through them. All the sites are on a
// face's plane or behind it. Seen from above the North Pole, a meridian's plane is a line through
// the center, and only two lines through one point can run along the edge of a convex shape.
pub fn of_rings(hull: Hull) -> List<Direction> {
  north = direction.toward(vec3(0.0, 0.0, 1.0))
  var places: List<Direction> = [north, north.opposite()]
  for face in hull.faces {
    first = hull.points[face[0]].direction
    if face.all(site => first.shares_meridian(hull.points[site].direction)) {
      places.push_unique(first.meridian_pole())
      places.push_unique(first.meridian_pole().opposite())
    }
  }

  places
}
