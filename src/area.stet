// The areas of cells and of their covered parts, in steradians.

import math { tau }
import vectors { Vec3 }
import ./cap { Cap }
import ./cover { Sector }
import ./direction { Direction }
import ./hull { Hull }
import ./reach { CellReach }
import ./stretch { Cutter, CutterCache }
import ./tiling { Tiling }

pub fn of_cell(hull: Hull, cell: Size, corners: [Direction]) -> F64 {
  if hull.points.size <= 2 { return 2.0 * tau / F64(hull.points.size) }

  // Each formula is poor where the other is good. This asks if every corner is within 60°.
  site = hull.points[cell].vector()
  vectors = corners.map(corner => corner.vector())
  is_compact = vectors.all(corner => corner.dot(site) > 0.5)
  if is_compact { by_triangles(site, vectors) } else { by_angles(hull, cell) }
}

// Adds up a triangle from the site to each border, by Van Oosterom and Strackee's formula. Its
// error shrinks with the cell, but it breaks down when two vertices are nearly opposite.
fn by_triangles(site: Vec3<F64>, corners: [Vec3<F64>]) -> F64 {
  math.exact_sum(List.filled_by(corners.size, index => {
    (start, end) = (corners[index], corners[(index + 1) % corners.size])
    volume = site.dot((start - site).cross(end - site))
    2.0 * volume.atan2(1.0 + site.dot(start) + start.dot(end) + end.dot(site))
  }))
}

// A cell's area is what the hull's angles at its site lack of a full turn. That holds for any
// shape, but the subtraction would leave nothing of a tiny cell.
fn by_angles(hull: Hull, cell: Size) -> F64 {
  chords = hull.spokes[cell].map(spoke => hull.points[cell].chord_to(hull.points[spoke.neighbor]))
  tau - math.exact_sum(List.filled_by(chords.size, index => {
    direction.angle_between(chords[index], chords[(index + 1) % chords.size])
  }))
}

// Returns the area that's covered in each cell, and the total that isn't. `wholes` has the area of
// each whole cell.
pub fn within(hull: Hull, tiling: Tiling, wholes: [F64], reach: any CellReach) -> (List<F64>, F64) {
  var cutters = CutterCache()
  found = List.filled_by(wholes.size, cell => {
    covered(hull, tiling, cell, wholes[cell], cutters.for_reach(reach.of_cell(cell).radians))
  })

  uncovered = List.filled_by(wholes.size, cell => wholes[cell] - found[cell])
  (found, math.exact_sum(uncovered))
}

// `whole` is the area of the whole cell.
pub fn covered(hull: Hull, tiling: Tiling, cell: Size, whole: F64, cutter: Cutter) -> F64 {
  found = match cover.of_cell(hull, tiling, cell, cutter) {
    :cell => return whole
    :cap => tau * cutter.cap.drop
    :sectors(sectors) => math.exact_sum(sectors.map(sector => of_sector(sector, cutter.cap)))
  }

  // If next to nothing is covered, or next to everything, rounding can put it just past that.
  min(max(found, 0.0), whole)
}

// A corner's gap counts too. It's only rounding, but near the point that's opposite the cell's
// position, a tiny error in a corner is a large angle.
fn of_sector(sector: Sector, cap: Cap) -> F64 {
  drop = if sector.is_rim_next {
    cap.drop
  } else {
    sector.stretch.offset().drop_at(sector.stretch.end)
  }

  sector.stretch.area() + sector.gap * drop
}
