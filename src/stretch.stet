// Borders, as they're seen from their cell's position, and the stretches of them within a reach.
//
// A border's circle is worked out from its two sites, and its corners only say where along that
// circle it ends. So a cell's width keeps its precision, however narrow the cell is.

import math { tau }
import vectors { Vec2, Vec3 }
import ./cap { Cap }
import ./direction { Direction }
import ./hull { Hull }
import ./offset { Offset, far }
import ./point { Point }
import ./rounding { negligible_length }
import ./tiling { Tiling }

// The great circle that's halfway between a site and its neighbor. These are unit vectors: `axis`
// points to the site's side, `nearest` to spot 0, and `ahead` a quarter turn on from that.
type Bisector { offset: Offset, axis: Vec3<F64>, nearest: Vec3<F64>, ahead: Vec3<F64> }

// Swapping the two only changes the signs of `axis` and `ahead`, and so of every spot. That keeps
// two cells in exact agreement about the border between them.
fn Bisector.new(site: Point, neighbor: Point) -> Bisector {
  (chord, sum) = (neighbor.chord_to(site), site.plus(neighbor))
  axis = chord * (1.0 / chord.length())
  across = axis.cross(sum)

  // If the sites are opposite, their sum is only rounding, and every point is as near as any other.
  ahead = if across.length() > 1e-20 {
    across * (1.0 / across.length())
  } else {
    axis.unit_perpendicular() else panic("an axis has length 1")
  }

  Bisector {
    offset: Offset { sin: chord.length() / 2.0, cos: across.length() / 2.0 },
    axis,
    nearest: ahead.cross(axis),
    ahead,
  }
}

fn Bisector.spot_of(self, vector: Vec3<F64>) -> F64 {
  offset.spot_toward(vector.dot(@nearest), vector.dot(@ahead))
}

// All or part of one of a cell's borders.
pub type Stretch {
  // The border's index among its cell's, and the cell on its other side.
  pub readonly border: Size,
  pub readonly neighbor: Size,
  bisector: Bisector,
  // Its ends, as spots.
  pub readonly start: F64,
  pub readonly end: F64,
  // This is 1 if it passes the circle's farthest point, where spots jump from far to -far. Rounding
  // can reverse a negligibly short border, and this is -1 if one passes that point backwards.
  laps: F64,
  // An end that's cut is on the rim, and any other is at a corner.
  pub readonly is_start_cut: Bool = false,
  pub readonly is_end_cut: Bool = false,
}

// Returns a cell's borders, in the order of `Tiling.borders`.
pub fn of_cell(hull: Hull, tiling: Tiling, cell: Size) -> List<Stretch> {
  across = tiling.cells_across(hull, cell)
  corners = tiling.corners_of(hull, cell).map(corner => corner.vector())
  List.filled_by(across.size, border => {
    neighbor = across[border]
    bisector = Bisector(hull.points[cell], hull.points[neighbor])
    if corners.is_empty() {
      return Stretch { border, neighbor, bisector, start: -far, end: far, laps: 0.0 }
    }

    start = bisector.spot_of(corners[border])
    end = bisector.spot_of(corners[(border + 1) % corners.size])
    Stretch { border, neighbor, bisector, start, end, laps: laps_between(start, end) }
  })
}

// A border with corners is from 0 to pi long. So it has lapped if the angle between its spots is
// under -pi / 2, or over 3 pi / 2.
fn laps_between(start: F64, end: F64) -> F64 {
  (rise, run) = (end - start, 1.0 + start * end)
  if run >= -rise { 0.0 } else if rise < 0.0 { 1.0 } else { -1.0 }
}

pub fn Stretch.place_at(self, spot: F64) -> Direction {
  Vec2 { x, y } = offset.toward_spot(spot)
  direction.toward(@bisector.nearest * x + @bisector.ahead * y)
}

pub fn Stretch.offset(self) -> Offset { @bisector.offset }

// Returns the spot at which it's farthest from the cell's position.
pub fn Stretch.farthest(self) -> F64 {
  if @laps != 0.0 { far } else if @start.abs() > @end.abs() { @start } else { @end }
}

pub fn Stretch.length(self) -> F64 { offset.angle_between(@start, @end) + tau * @laps }

pub fn Stretch.is_whole(self) -> Bool { not @is_start_cut and not @is_end_cut }

// Returns a vector that's level at the cell's position, and points the way to this spot.
pub fn Stretch.bearing_at(self, spot: F64) -> Vec3<F64> {
  Vec2 { x, y } = @offset().bearing_at(spot)
  (@bisector.nearest * @offset().sin - @bisector.axis * @offset().cos) * x + @bisector.ahead * y
}

// Returns the angle from its start to its end, as seen from the cell's position.
pub fn Stretch.sweep(self) -> F64 {
  (from, to) = (@offset().bearing_at(@start), @offset().bearing_at(@end))
  to.y.atan2(to.x) - from.y.atan2(from.x) + tau * @laps
}

// Returns the area of the triangle between it and the cell's position.
pub fn Stretch.area(self) -> F64 { @offset().area_between(@start, @end) + tau * @laps }

// Cuts borders off at a reach. A border is left whole if it's within the `loose` cap.
pub type Cutter { pub readonly reach: F64, pub readonly cap: Cap, loose: Cap }
  claim identical(@cap, Cap(@reach)) and identical(@loose, Cap(@reach + slack))

// Merging can move a corner toward one site and away from another. This allows for both and for
// rounding, so that the worst-served place's distance leaves every border whole.
const slack = 3.0 * negligible_length

pub fn Cutter.new(reach: F64) -> Cutter {
  Cutter { reach, cap: Cap(reach), loose: Cap(reach + slack) }
}

// Returns the covered stretches of a cell's borders, counterclockwise.
pub fn Cutter.covered(self, borders: [Stretch]) -> List<Stretch> {
  var found = List<Stretch>()
  for border in borders {
    loose_exit = @loose.exit(border.offset())
    if loose_exit == 0.0 { continue }
    if border.farthest().abs() <= loose_exit {
      found.push(border)
      continue
    }

    // A border that passes its circle's farthest point can leave the cap and come back.
    exit = @cap.exit(border.offset())
    (start, end) = (max(border.start, -exit), min(border.end, exit))
    if border.laps == 0.0 {
      border.add_piece(start, end, edit found)
    } else if border.laps > 0.0 {
      border.add_piece(start, exit, edit found)
      border.add_piece(-exit, end, edit found)
    }
  }

  found
}

// A piece of negligible length only touches the cap, and is left out.
fn Stretch.add_piece(self, start: F64, end: F64, edit found: List<Stretch>) {
  if 2.0 * (end - start) <= negligible_length * max(1.0 + start * end, 0.0) { return }

  (is_start_cut, is_end_cut) = (start != @start, end != @end)
  found.push(Stretch { ..self, start, end, laps: 0.0, is_start_cut, is_end_cut })
}

// Keeps the last cutter that it made. A new one takes some trigonometry, which this saves while one
// cell after another has the same reach.
pub type CutterCache { last: Cutter? = none }

pub fn CutterCache.new() -> CutterCache { CutterCache {} }

pub fn CutterCache.for_reach(edit self, reach: F64) -> Cutter {
  claim identical(result, Cutter(reach))

  // 0 and -0 are equal, but their cutters differ in sign. Comparing bits keeps one cell's answer
  // from depending on the reach of the cell before it.
  if @last is some(last) and last.reach.bits() == reach.bits() { return last }
  cutter = Cutter(reach)
  @last = cutter
  cutter
}

test "a border laps only if it passes the farthest point, even if rounding reverses it" {
  (from, to, laps) = each(
    (-90.0, 90.0, 0.0),
    (0.0, 180.0, 0.0),
    (1e-13, -1e-13, 0.0),
    (90.0, -90.0, 1.0),
    (179.9, -179.9, 1.0),
    (-179.9999999999999, 179.9999999999999, -1.0),
  )

  expect laps_between((from.to_radians() / 2.0).tan(), (to.to_radians() / 2.0).tan()) == laps
}
