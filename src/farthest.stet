// The place that's farthest from every site.

import ./direction { Direction }
import ./hull { Hull }
import ./outline { Outlines }
import ./stretch

// A cell's farthest place is on its borders, though not always at a corner.
pub fn place(hull: Hull, outlines: Outlines) -> Direction {
  // This is the answer for a lone cell, which has no borders.
  var found = hull.points[0].direction.opposite(), greatest = 0.0
  for cell in 0..hull.points.size {
    for border in stretch.of_cell(hull, outlines, cell) {
      distance = border.offset().distance_at(border.farthest())
      if distance > greatest {
        found = border.place_at(border.farthest())
        greatest = distance
      }
    }
  }

  found
}
