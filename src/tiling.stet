// The corners and borders by which the cells tile the sphere. Each face of the hull gives a corner,
// and each edge a border.

import math { tau }
import ./direction { Direction }
import ./hull { Hull, Spoke }
import ./point
import ./rounding { negligible_length }

// A great-circle arc between two cells. It runs counterclockwise around `axis`, as seen from
// outside the sphere, and has its own cell on the left.
pub data Border {
  // The number of the cell on the other side.
  neighbor: Size,
  start: Direction,
  end: Direction,
  // The ends alone don't fix an arc that's half a circle or a whole one, but this does.
  axis: Direction,
  // It's at most pi, unless there are just two cells. Their border is a whole circle.
  length: F64,
}

// Returns the place that's a fraction of the way along the border.
pub fn Border.point_at(self, fraction: F64) -> Direction {
  require 0.0 <= fraction <= 1.0

  if fraction == 0.0 { return @start }
  if fraction == 1.0 { return @end }
  turn = fraction * @length
  start = @start.vector()
  direction.toward(start * turn.cos() + @axis.vector().cross(start) * turn.sin())
}

// The corner for each face of a hull. Faces that share a corner have equal values.
pub type Tiling { corners: List<Direction> }

pub fn Tiling.new(hull: Hull) -> Tiling {
  var tiling = Tiling {
    corners: hull.faces.map(([a, b, c]) => {
      point.circle_center(hull.points[a], hull.points[b], hull.points[c])
    }),
  }

  if not hull.faces.is_empty() { tiling.merge_close_corners(hull) }
  tiling
}

// Where four or more cells meet, several faces give the same corner but for rounding. Each corner
// takes over the ones that are joined to it and negligibly far away, so none moves more than once.
fn Tiling.merge_close_corners(edit self, hull: Hull) {
  var joined = Map<Size, List<Size>>()
  for spokes in hull.spokes {
    var before = spokes[spokes.size - 1].face
    for spoke in spokes {
      if @gap(before, spoke.face) <= 2.0 * negligible_length {
        joined.get_or_insert(before, []).push(spoke.face)
      }

      before = spoke.face
    }
  }

  var is_settled = List.filled(@corners.size, false), pending = List<Size>()
  for first, _ in joined {
    if is_settled[first] { continue }
    is_settled[first] = true
    pending.push(first)
    while pending.pop() is some(face) {
      others = joined.get(face) else continue
      for other in others {
        if not is_settled[other] and @gap(first, other) <= negligible_length {
          is_settled[other] = true
          @corners[other] = @corners[first]
          pending.push(other)
        }
      }
    }
  }
}

fn Tiling.gap(self, face: Size, other: Size) -> F64 {
  (@corners[face].vector() - @corners[other].vector()).length()
}

// Returns the spokes that cross a border of the cell. The rest lead to cells that it only touches.
fn Tiling.crossing_spokes(self, hull: Hull, cell: Size) -> List<Spoke> {
  spokes = hull.spokes[cell]
  if hull.faces.is_empty() { return spokes }

  var crossing = List<Spoke>(), before = spokes[spokes.size - 1].face
  for spoke in spokes {
    if @corners[before] != @corners[spoke.face] { crossing.push(spoke) }
    before = spoke.face
  }

  crossing
}

pub fn Tiling.cells_across(self, hull: Hull, cell: Size) -> List<Size> {
  @crossing_spokes(hull, cell).map(spoke => spoke.neighbor)
}

// Returns a cell's corners, counterclockwise. Each is the start of the border with the same index.
pub fn Tiling.corners_of(self, hull: Hull, cell: Size) -> List<Direction> {
  if hull.faces.is_empty() { return [] }

  spokes = @crossing_spokes(hull, cell)
  List.filled_by(spokes.size, index => @corners[spokes[(index - 1).floor_mod(spokes.size)].face])
}

pub fn Tiling.borders(self, hull: Hull, cell: Size) -> List<Border> {
  claim result.map(border => border.neighbor) == @cells_across(hull, cell)

  across = @cells_across(hull, cell)
  if hull.points.size == 2 {
    return across.map(neighbor => whole_circle(hull, cell, neighbor))
  }

  corners = @corners_of(hull, cell)
  List.filled_by(across.size, index => {
    (start, end) = (corners[index], corners[(index + 1) % corners.size])
    axis = axis_between(hull, cell, across[index])
    Border { neighbor: across[index], start, end, axis, length: start.distance_to(end) }
  })
}

fn whole_circle(hull: Hull, cell: Size, neighbor: Size) -> Border {
  // Both cells start their border at the same place.
  across = axis_between(hull, 0, 1).vector().unit_perpendicular() else panic("an axis has length 1")
  start = direction.toward(across)
  Border { neighbor, start, end: start, axis: axis_between(hull, cell, neighbor), length: tau }
}

fn axis_between(hull: Hull, cell: Size, neighbor: Size) -> Direction {
  direction.toward(hull.points[neighbor].chord_to(hull.points[cell]))
}
