// Borders, as they're seen from their cell's position, and the stretches of them within a reach.
//
// A border's circle is worked out from its two sites, and its corners only say where along that
// circle it ends. So a cell's width keeps its precision, however narrow the cell is.

import math { pi, tau }
import vectors { Vec3 }
import ./cap { Cap }
import ./direction { Direction }
import ./hull { Hull }
import ./offset { Offset }
import ./outline { Outlines, negligible_length }
import ./point { Point }

// The great circle that's halfway between a site and its neighbor. These are unit vectors: `axis`
// points to the site's side, `nearest` to turn 0, and `ahead` a quarter turn on from that.
type Bisector { offset: Offset, axis: Vec3<F64>, nearest: Vec3<F64>, ahead: Vec3<F64> }

// Swapping the two only changes the signs of `axis` and `ahead`, and so of every turn. That keeps
// two cells in exact agreement about the border between them.
fn Bisector.new(site: Point, neighbor: Point) -> Bisector {
  (chord, sum) = (neighbor.chord_to(site), site.plus(neighbor))
  axis = chord / chord.length()
  across = axis.cross(sum)

  // If the sites are opposite, their sum is only rounding, and every point is as near as any other.
  ahead = if across.length() > 1e-20 {
    across / across.length()
  } else {
    axis.unit_perpendicular() else panic("an axis has length 1")
  }

  offset = Offset { sin: chord.length() / 2.0, cos: across.length() / 2.0 }
  Bisector { offset, axis, nearest: ahead.cross(axis), ahead }
}

fn Bisector.turn_of(self, place: Direction) -> F64 {
  vector = place.vector()
  vector.dot(@ahead).atan2(vector.dot(@nearest))
}

// All or part of one of a cell's borders.
pub type Stretch {
  // The border's index among its cell's, and the cell on its other side.
  pub readonly border: Size,
  pub readonly neighbor: Size,
  bisector: Bisector,
  // Its ends, as turns from -pi to pi.
  pub readonly start: F64,
  pub readonly end: F64,
  // This is 1 if it passes the circle's farthest point, where turns jump from pi to -pi. Rounding
  // can reverse a negligibly short border, and this is -1 if one passes that point backwards.
  laps: F64,
  // An end that's cut is on the rim, and any other is at a corner.
  pub readonly is_start_cut: Bool = false,
  pub readonly is_end_cut: Bool = false,
}

// Returns a cell's borders, in the order of `Outlines.borders`.
pub fn of_cell(hull: Hull, outlines: Outlines, cell: Size) -> List<Stretch> {
  across = outlines.cells_across(hull, cell)
  corners = outlines.corners_of(hull, cell)
  List.filled_by(across.size, border => {
    neighbor = across[border]
    bisector = Bisector(hull.points[cell], hull.points[neighbor])
    if corners.is_empty() {
      return Stretch { border, neighbor, bisector, start: -pi, end: pi, laps: 0.0 }
    }

    start = bisector.turn_of(corners[border])
    end = bisector.turn_of(corners[(border + 1) % corners.size])

    // A border with corners is from 0 to pi long.
    laps = ((pi / 2.0 - (end - start)) / tau).round()
    Stretch { border, neighbor, bisector, start, end, laps }
  })
}

pub fn Stretch.place_at(self, turn: F64) -> Direction {
  direction.toward(@bisector.nearest * turn.cos() + @bisector.ahead * turn.sin())
}

pub fn Stretch.distance_at(self, turn: F64) -> F64 { @bisector.offset.distance_at(turn) }

// Returns the turn at which it's farthest from the cell's position.
pub fn Stretch.farthest(self) -> F64 {
  if @laps != 0.0 { pi } else if @start.abs() > @end.abs() { @start } else { @end }
}

pub fn Stretch.length(self) -> F64 { @end - @start + tau * @laps }

pub fn Stretch.is_whole(self) -> Bool { not @is_start_cut and not @is_end_cut }

// Returns a vector that's level at the cell's position, and points the way to this turn.
pub fn Stretch.bearing_at(self, turn: F64) -> Vec3<F64> {
  Bisector { offset, axis, nearest, ahead } = @bisector
  (nearest * offset.sin - axis * offset.cos) * (offset.sin * turn.cos()) + ahead * turn.sin()
}

// Returns the angle from its start to its end, as seen from the cell's position.
pub fn Stretch.sweep(self) -> F64 {
  @bisector.offset.angle_to(@end) - @bisector.offset.angle_to(@start) + tau * @laps
}

// Returns the area of the triangle between it and the cell's position.
pub fn Stretch.area(self) -> F64 {
  @bisector.offset.area_to(@end) - @bisector.offset.area_to(@start) + tau * @laps
}

// Cuts borders off at a reach. A border is left whole if it's within the `loose` cap.
pub type Cutter { pub readonly reach: F64, cap: Cap, loose: Cap }

// Merging can move a corner toward one site and away from another. This allows for both and for
// rounding, so that the worst-served place's distance leaves every border whole.
const slack = 3.0 * negligible_length

pub fn Cutter.new(reach: F64) -> Cutter {
  Cutter { reach, cap: Cap(reach), loose: Cap(reach + slack) }
}

// Returns the covered stretches of a cell's borders, counterclockwise.
pub fn Cutter.covered(self, borders: [Stretch]) -> List<Stretch> {
  var found = List<Stretch>()
  for border in borders {
    loose_turn = @loose.exit_turn(border.bisector.offset)
    if loose_turn == 0.0 { continue }
    if border.farthest().abs() <= loose_turn {
      found.push(border)
      continue
    }

    // A border that passes its circle's farthest point can leave the cap and come back.
    turn = @cap.exit_turn(border.bisector.offset)
    (start, end) = (max(border.start, -turn), min(border.end, turn))
    if border.laps == 0.0 {
      border.add_piece(start, end, edit found)
    } else if border.laps > 0.0 {
      border.add_piece(start, turn, edit found)
      border.add_piece(-turn, end, edit found)
    }
  }

  found
}

// A piece of negligible length only touches the cap, and is left out.
fn Stretch.add_piece(self, start: F64, end: F64, edit found: List<Stretch>) {
  if end - start <= negligible_length { return }

  (is_start_cut, is_end_cut) = (start != @start, end != @end)
  found.push(Stretch { ..self, start, end, laps: 0.0, is_start_cut, is_end_cut })
}
