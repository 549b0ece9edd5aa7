// The outline of a cell's covered part.

import math { tau }
import ./cover { Sector }
import ./direction { Direction }
import ./hull { Hull }
import ./rounding { negligible_length }
import ./stretch { Cutter, Stretch }
import ./tiling { Border, Tiling }

// A stretch of the circle at the reach's distance from a cell's position. It runs counterclockwise
// around `center`, as seen from outside the sphere. A whole circle ends where it starts.
pub data Rim { center: Direction, radius: F64, start: Direction, end: Direction, length: F64 }

// Returns the place that's a fraction of the way along the rim.
pub fn Rim.point_at(self, fraction: F64) -> Direction {
  require 0.0 <= fraction <= 1.0

  if fraction == 0.0 { return @start }
  if fraction == 1.0 { return @end }
  turn = fraction * @length / @radius.sin()
  (center, start) = (@center.vector(), @start.vector())
  hub = center * center.dot(start)
  direction.toward(hub + (start - hub) * turn.cos() + center.cross(start) * turn.sin())
}

// A covered stretch of a border, or a stretch of rim. It has the covered part on its left.
pub type Arc = border(Border) | rim(Rim)

pub fn Arc.start(self) -> Direction {
  match self {
    :border(border) => border.start
    :rim(rim) => rim.start
  }
}

pub fn Arc.end(self) -> Direction {
  match self {
    :border(border) => border.end
    :rim(rim) => rim.end
  }
}

pub fn Arc.length(self) -> F64 {
  match self {
    :border(border) => border.length
    :rim(rim) => rim.length
  }
}

// Returns the place that's a fraction of the way along the arc.
pub fn Arc.point_at(self, fraction: F64) -> Direction {
  require 0.0 <= fraction <= 1.0

  match self {
    :border(border) => border.point_at(fraction)
    :rim(rim) => rim.point_at(fraction)
  }
}

pub fn of_cell(hull: Hull, tiling: Tiling, cell: Size, reach: F64) -> List<Arc> {
  claim is_closed(result)

  if reach == 0.0 { return [] }

  center = hull.points[cell].direction
  match cover.of_cell(hull, tiling, cell, Cutter(reach)) {
    :cell => tiling.borders(hull, cell).map(border => Arc.border(border))
    :cap => [:rim(whole_circle(center, reach))]
    :sectors(sectors) => chain(sectors, tiling.borders(hull, cell), center, reach)
  }
}

// Each arc ends just where the next one starts, and the last where the first does.
pub spec fn is_closed(arcs: [Arc]) -> Bool {
  is_chain(arcs) and (arcs.is_empty() or arcs[arcs.size - 1].end() == arcs[0].start())
}

spec fn is_chain(arcs: [Arc]) -> Bool {
  every index in 1..arcs.size { arcs[index - 1].end() == arcs[index].start() }
}

fn whole_circle(center: Direction, radius: F64) -> Rim {
  across = center.vector().unit_perpendicular() else panic("a direction has length 1")
  start = direction.toward(center.vector() * radius.cos() + across * radius.sin())
  Rim { center, radius, start, end: start, length: tau * radius.sin() }
}

fn chain(sectors: [Sector], borders: [Border], center: Direction, radius: F64) -> List<Arc> {
  claim is_closed(result)

  pieces = sectors.map(sector => piece_of(borders[sector.stretch.border], sector.stretch))
  var arcs = List<Arc>()
  for index, sector in sectors {
    invariant is_chain(arcs) and arcs.is_empty() == (index == 0)
    invariant if index > 0 {
      arcs[0].start() == pieces[0].start
        and arcs[arcs.size - 1].end() == pieces[index % pieces.size].start
    }

    (piece, end) = (pieces[index], pieces[(index + 1) % pieces.size].start)
    length = sector.gap * radius.sin()
    if sector.is_rim_next and length > negligible_length {
      arcs.push(:border(piece))
      arcs.push(:rim(Rim { center, radius, start: piece.end, end, length }))
    } else {
      // A rim of negligible length counts as a corner, as such a border does.
      arcs.push(:border(Border { ..piece, end }))
    }
  }

  arcs
}

fn piece_of(border: Border, stretch: Stretch) -> Border {
  if stretch.is_whole() { return border }

  Border {
    ..border,
    start: if stretch.is_start_cut { stretch.place_at(stretch.start) } else { border.start },
    end: if stretch.is_end_cut { stretch.place_at(stretch.end) } else { border.end },
    length: stretch.length(),
  }
}
