// Where a great-circle arc crosses the rim of a site's reach.

import math { pi, tau }
import vectors { Vec3 }
import ./cap { Cap }
import ./direction { Direction }
import ./offset { Offset }
import ./rounding { negligible_length }

// The great circle from one waypoint through the next. These are unit vectors, and `ahead` is a
// quarter turn on from `start`. Distances along it count from `start`.
pub type Course { start: Vec3<F64>, ahead: Vec3<F64>, axis: Vec3<F64> }

pub fn Course.new(start: Direction, end: Direction) -> Course {
  // Floats would lose the axis if the ends were close, or nearly opposite. If they're the same, any
  // circle will do.
  axis = start.exact().vector.cross(end.exact().vector).rounded().normalize()
    else start.vector().unit_perpendicular()
    else panic("a direction has length 1")

  Course { start: start.vector(), ahead: axis.cross(start.vector()), axis }
}

pub fn Course.place_at(self, distance: F64) -> Direction {
  direction.toward(@start * distance.cos() + @ahead * distance.sin())
}

// Part of a course that's covered or isn't, as far as the distance `until`.
pub data Run { is_covered: Bool, until: F64 }

// Splits the course between two distances, which are at most pi apart, where it crosses the rim.
// It only touches the rim unless it gets clear of it on each side, by more than a negligible
// length. If it never gets clear of the rim at all, there are no runs.
pub fn Course.runs(self, from: F64, to: F64, site: Direction, reach: F64) -> List<Run> {
  vector = site.vector()
  (x, y) = (vector.dot(@start), vector.dot(@ahead))
  offset = Offset { sin: vector.dot(@axis).abs(), cos: x.hypot(y) }
  nearest = y.atan2(x)

  // It's nearest to the site or farthest from it every half turn. In between, it crosses at most
  // once.
  extreme = from + (nearest - from).floor_mod(pi)
  stops: List<F64> = if extreme < to { [from, extreme, to] } else { [from, to] }

  var runs = List<Run>()
  for index, stop in stops {
    beyond = offset.distance_at(((stop - nearest) / 2.0).tan()) - reach
    if beyond.abs() <= negligible_length { continue }

    is_covered = beyond < 0.0
    if edit runs.last() is some(last) {
      if last.is_covered == is_covered { continue }

      turn = 2.0 * Cap(reach).exit(offset).atan()
      crossing = if is_covered { nearest - turn } else { nearest + turn }
      last.until = crossing + tau * ((stops[index - 1] - crossing) / tau + 0.25).round()
    }

    runs.push(Run { is_covered, until: to })
  }

  runs
}
