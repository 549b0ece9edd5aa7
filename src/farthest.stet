// The place that's farthest from every site.

import ./direction { Direction }
import ./hull { Hull }
import ./offset { far }
import ./outline { Outlines }
import ./stretch

pub fn place(hull: Hull, outlines: Outlines) -> Direction {
  // This is the answer for a lone cell, which has no borders.
  var found = hull.points[0].direction.opposite(), greatest = 0.0
  for cell, site in hull.points {
    for candidate in outlines.corners_of(hull, cell) + far_points(hull, outlines, cell) {
      distance = site.direction.distance_to(candidate)
      if distance > greatest {
        found = candidate
        greatest = distance
      }
    }
  }

  found
}

// A border is farthest from its sites at a corner, unless it passes its circle's farthest point.
fn far_points(hull: Hull, outlines: Outlines, cell: Size) -> List<Direction> {
  stretch.of_cell(hull, outlines, cell).filter_map(border => {
    if border.farthest() == far { border.place_at(far) } else { none }
  })
}
