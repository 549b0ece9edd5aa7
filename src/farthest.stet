// The place that's farthest from every site.

import ./direction { Direction }
import ./hull { Hull }
import ./offset { far }
import ./stretch
import ./tiling { Tiling }

pub fn place(hull: Hull, tiling: Tiling) -> Direction {
  // This is the answer for a lone cell, which has no borders.
  var found = hull.points[0].direction.opposite(), greatest = 0.0
  for cell, site in hull.points {
    for candidate in tiling.corners_of(hull, cell) + far_points(hull, tiling, cell) {
      distance = site.direction.distance_to(candidate)
      if distance > greatest {
        found = candidate
        greatest = distance
      }
    }
  }

  found
}

// A border is farthest from its sites at a corner, unless it passes its circle's farthest point.
fn far_points(hull: Hull, tiling: Tiling, cell: Size) -> List<Direction> {
  stretch.of_cell(hull, tiling, cell).filter_map(border => {
    if border.farthest() == far { border.place_at(far) } else { none }
  })
}
