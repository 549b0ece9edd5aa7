// The shape of a cell's covered part. A straight walk from the cell's position leaves that part
// only once, so its edge is one chain that goes once round the position.

import math { pi, tau }
import vectors { Vec3 }
import ./hull { Hull }
import ./stretch { Cutter, Stretch }
import ./tiling { Tiling }

// It's the whole cell, or a whole cap that meets no border, or else it has sectors.
pub type Cover = cell | cap | sectors(List<Sector>)

// A slice of the covered part, from the cell's position out to a covered stretch of border and to
// the way from its end to the start of the next. That way is along the rim, unless they meet at a
// corner. `gap` is its angle, as seen from the cell's position. At a corner that's only rounding,
// and rounding can make any gap a little negative.
pub data Sector { stretch: Stretch, is_rim_next: Bool, gap: F64 }

pub fn of_cell(hull: Hull, tiling: Tiling, cell: Size, cutter: Cutter) -> Cover {
  borders = stretch.of_cell(hull, tiling, cell)
  if borders.is_empty() {
    return if cutter.reach >= pi { :cell } else { :cap }
  }

  covered = cutter.covered(borders)
  if covered.is_empty() { return :cap }
  if covered.size == borders.size and covered.all(each => each.is_whole()) { return :cell }

  site = hull.points[cell].vector()
  var sectors = List.filled_by(covered.size, index => {
    (this, next) = (covered[index], covered[(index + 1) % covered.size])
    is_next_border = next.border == (this.border + 1) % borders.size
    Sector {
      stretch: this,
      is_rim_next: this.is_end_cut or next.is_start_cut or not is_next_border,
      gap: angle_about(site, this.bearing_at(this.end), next.bearing_at(next.start)),
    }
  })

  if is_a_turn_short(sectors) {
    longest = sectors.find_min_by(sector => (not sector.is_rim_next, sector.gap))
      else panic("there's a sector")

    sectors[longest].gap += tau
  }

  :sectors(sectors)
}

// A rim that goes nearly all the way round looks like one that goes nowhere, or backwards. It then
// has the least gap, and the sectors don't add up to a turn.
fn is_a_turn_short(sectors: [Sector]) -> Bool {
  // Such a rim leaves the stretches close together, which is much quicker to rule out.
  first = sectors[0].stretch.bearing_at(sectors[0].stretch.start)
  sectors.all(sector => sector.stretch.bearing_at(sector.stretch.end).dot(first) > 0.0)
    and math.sum_of(sectors, sector => sector.stretch.sweep() + sector.gap) < pi
}

// Returns the counterclockwise angle between two bearings, from -1 to a turn more than that.
fn angle_about(axis: Vec3<F64>, from: Vec3<F64>, to: Vec3<F64>) -> F64 {
  angle = axis.dot(from.cross(to)).atan2(from.dot(to))
  if angle < -1.0 { angle + tau } else { angle }
}
