// Divides a sphere into the regions nearest each of a list of sites.
//
// Lengths are in radians and areas in steradians, as on a sphere of radius 1.

pub module

import math { pi }
import ./src/area
import ./src/coincidence
import ./src/direction
import ./src/farthest
import ./src/hull { Hull }
import ./src/journey
import ./src/leg
import ./src/marked_journey
import ./src/neighbors
import ./src/outline
import ./src/point { Point }
import ./src/reach
import ./src/search/locator { Locator }
import ./src/stretch { Cutter }
import ./src/tiling { Tiling }

// A place on the sphere. Make one with Direction.from_degrees or Direction.from_vector.
pub type Direction = direction.Direction
pub type DirectionError = direction.DirectionError

// A great-circle arc between two cells.
pub type Border = tiling.Border

// The part of a journey that's in one cell.
pub type Leg = leg.Leg
pub type OppositeWaypoints = journey.OppositeWaypoints

// How far each cell's position serves. Make one with Reach.from_radians. A place is covered if it's
// no farther than that from its owner's position.
pub type Reach = reach.Reach
pub type ReachError = reach.ReachError

// A reach for each cell. Make one with Regions.reaches.
pub type Reaches = reach.Reaches
pub type ReachesError = reach.ReachesError

// A parameter that's `any CellReach` takes either a Reach or a Reaches.
pub trait CellReach = reach.CellReach

// An arc of a covered part's outline, which is a `:border(Border)` or a `:rim(Rim)`.
pub type Arc = outline.Arc
pub type Rim = outline.Rim

// The part of a journey that's in one cell, and is either all covered or all uncovered.
pub type MarkedLeg = leg.MarkedLeg

// A site joins the earliest cell whose position is no more than this many radians away.
pub const coincidence_tolerance = coincidence.tolerance

// A label can be any value of yours, and needn't be unique.
pub data Site<Label: Owned + Copy> { label: Label, position: Direction }

// The part of the sphere that's nearer to one position than to any other.
pub data Cell<Label: Owned + Copy> {
  // The position of its first site.
  position: Direction,
  // The labels of its sites, in the order they were given. There's more than one if they coincide.
  labels: List<Label>,
  // They run counterclockwise, as seen from outside. With fewer than three cells, there are none.
  corners: List<Direction>,
  // The numbers of the cells that share a border with it, and not just a corner, in ascending
  // order.
  neighbors: List<Size>,
  // In steradians, of which the sphere has 4 pi.
  area: F64,
}

// A sphere that's been divided into cells. A cell's number is its index in `cells`.
pub type Regions<Label: Owned + Copy> {
  // They're in the order of their first sites.
  pub readonly cells: List<Cell<Label>>,
  // The number of each site's cell. It differs from the site's own index once two sites coincide.
  pub readonly cell_of_site: List<Size>,
  locator: Locator,
  tiling: Tiling,
}
  // Neighbors are mutual, and no cell is its own.
  claim every number, cell in @cells {
    every other in cell.neighbors {
      other != number and other < @cells.size and @cells[other].neighbors.has(number)
    }
  }
  // Neighbors are in order, and a cell has at least two unless there aren't that many others.
  claim every cell in @cells {
    cell.neighbors.is_sorted() and cell.neighbors.size >= min(2, @cells.size - 1)
  }
  // Two cells are neighbors just when the first has a border with the second.
  claim every number, cell in @cells {
    if @tiling.cells_across(@locator.hull, number) returns across {
      every later in number + 1..@cells.size { cell.neighbors.has(later) == across.has(later) }
    }
  }
  // The hull that answers `owner` and `journey` is the hull of these cells' positions.
  claim @locator.hull.points.size == @cells.size
  claim every number, cell in @cells { @locator.hull.points[number].direction == cell.position }

pub data NoSites {}

pub NoSites is Shown {
  fn text(self) -> Text { "there are no sites to divide the sphere among" }
}

pub fn divide<Label: Owned + Copy>(sites: [Site<Label>]) -> Regions<Label> fails NoSites {
  claim fails == sites.is_empty()
  claim if succeeds { result.cell_of_site.size == sites.size }

  // Each site has a cell that's where the site is.
  claim if succeeds {
    every index, number in result.cell_of_site {
      spec position = result.cells[number].position
      identical(position, sites[index].position)
        or position.distance_to(sites[index].position) <= 1e-12
    }
  }

  // Each cell has a site, and is where the first of them is.
  claim if succeeds {
    every number, cell in result.cells {
      any first in 0..sites.size {
        result.cell_of_site[first] == number
          and not result.cell_of_site[..first].has(number)
          and cell.position == sites[first].position
      }
    }
  }

  // Cells are in the order of their first sites.
  claim if succeeds {
    every index, number in result.cell_of_site {
      number == 0 or result.cell_of_site[..index].has(number - 1)
    }
  }

  // Sites at the very same place share a cell.
  claim if succeeds {
    every index, number in result.cell_of_site {
      every earlier in 0..index {
        if sites[earlier].position == sites[index].position {
          result.cell_of_site[earlier] == number
        }
      }
    }
  }

  // No site coincides with a cell that comes before its own.
  claim if succeeds {
    every index, number in result.cell_of_site {
      every earlier in 0..number {
        not coincidence.is_surely_coincident(result.cells[earlier].position, sites[index].position)
      }
    }
  }

  // A cell has the labels of just its own sites, in order.
  claim if succeeds {
    every number, cell in result.cells {
      identical(
        cell.labels,
        coincidence.sites_in(result.cell_of_site, number).map(index => sites[index].label),
      )
    }
  }

  if sites.is_empty() { fail NoSites {} }

  groups = coincidence.group(sites.map(site => site.position))
  hull = Hull(groups.leaders.map(leader => Point(sites[leader].position)))
  tiling = Tiling(hull)
  adjacent = neighbors.of_cells(hull, tiling)
  members = groups.members()
  cells = List.filled_by(groups.leaders.size, number => {
    corners = tiling.corners_of(hull, number)
    Cell<Label> {
      position: sites[groups.leaders[number]].position,
      labels: members[number].map(index => sites[index].label),
      neighbors: adjacent[number],
      area: area.of_cell(hull, number, corners),
      corners,
    }
  })

  Regions { cells, cell_of_site: groups.of_site, locator: Locator(hull), tiling }
}

// Returns a cell's borders, counterclockwise. Each starts at the corner with the same index, and
// ends at the next. A lone cell has none, and two cells have one each, which is a whole circle.
pub fn Regions.borders(self, cell: Size) -> List<Border> {
  require cell < @cells.size

  claim every later in cell + 1..@cells.size {
    @cells[cell].neighbors.has(later) == result.any(border => border.neighbor == later)
  }

  @tiling.borders(@locator.hull, cell)
}

// Returns the number of the cell that a place is in. A place on a border or a corner belongs to the
// lowest-numbered cell that meets there. That's judged after the place and the sites are rounded,
// so either of two sites may get a place whose distances from them differ by less than 4e-15.
pub fn Regions.owner(self, place: Direction) -> Size {
  claim result < @cells.size

  // No cell's position is nearer, and those of all the earlier cells are farther.
  claim if locator.is_searchable(@locator.hull, place) {
    spec position = @cells[result].position
    (every cell in @cells { not place.is_nearer_to(cell.position, position) })
      and (every cell in @cells[..result] { place.is_nearer_to(position, cell.position) })
  }

  @locator.nearest(place)
}

// Returns the cells that a journey crosses, in order. It takes the shortest way from each waypoint
// to the next. A cell that it only touches is left out, unless that cell owns a waypoint.
pub fn Regions.journey(self, waypoints: [Direction]) -> List<Leg> fails OppositeWaypoints {
  claim fails == any index in 0..waypoints.size - 1 {
    waypoints[index].distance_to(waypoints[index + 1]) >= pi - 1e-12
  }

  claim if succeeds {
    leg.is_unbroken(result) and result.is_empty() == waypoints.is_empty()
  }

  claim if succeeds and waypoints.first() is some(first) {
    result[0].entry == first and result[0].cell == @owner(first)
  }

  claim if succeeds and waypoints.last() is some(last) {
    result[result.size - 1].exit == last and result[result.size - 1].cell == @owner(last)
  }

  claim if succeeds {
    every leg in result { leg.cell < @cells.size }
  }

  // Distances never run backwards, and end at the length of the whole route.
  claim if succeeds { leg.runs_forward(result) }
  claim if succeeds and result.last() is some(last) {
    last.exit_distance == leg.distance_along(waypoints, waypoints.size - 1)
  }

  // When it has gone as far as a waypoint, it's in the cell that owns that waypoint.
  claim if succeeds {
    every index, waypoint in waypoints {
      if @owner(waypoint) returns cell {
        leg.is_in_at(result, cell, leg.distance_along(waypoints, index))
      }
    }
  }

  journey.legs(@locator, waypoints)
}

// Gives each cell its own reach, from one distance in radians for each, in the order of the cells.
pub fn Regions.reaches(self, distances: [F64]) -> Reaches fails ReachesError {
  claim (fails :wrong_count) == (distances.size != @cells.size)
  claim succeeds == (distances.size == @cells.size and distances.all(each => is_distance(each)))

  // The failure names the first cell whose distance is refused, and says why.
  claim if fails :not_finite(cell) {
    distances.find_where(each => not is_distance(each)) == cell and not distances[cell].is_finite()
  }

  claim if fails :negative(cell) {
    distances.find_where(each => not is_distance(each)) == cell and distances[cell] < 0.0
  }

  // Each cell's reach is its own distance.
  claim if succeeds {
    result.fits(@cells.size)
      and every cell, distance in distances { identical(result.of_cell(cell).radians, distance) }
  }

  // Regions with any other number of cells turn them away.
  claim if succeeds {
    every count: Size { result.fits(count) == (count == @cells.size) }
  }

  reach.for_each_cell(@cells.size, distances)
}

spec fn is_distance(radians: F64) -> Bool { radians >= 0.0 and radians.is_finite() }

// Returns the number of the cell that serves a place, which is its owner if the place is covered.
pub fn Regions.server(self, place: Direction, reach: any CellReach) -> Size? {
  require reach.fits(@cells.size)

  claim if @owner(place) returns cell {
    spec is_covered = @cells[cell].position.distance_to(place) <= reach.of_cell(cell).radians
    if is_covered { result == cell } else { result is none }
  }

  cell = @owner(place)
  if reach.of_cell(cell).covers(@cells[cell].position, place) { cell } else { none }
}

// The area that's covered in each cell, and the area that isn't covered in any.
pub data Areas { covered: List<F64>, uncovered: F64 }

// A wholly covered cell has just its own `area`, and if they all are, `uncovered` is 0.
pub fn Regions.areas_within(self, reach: any CellReach) -> Areas {
  require reach.fits(@cells.size)

  claim result.covered.size == @cells.size

  // A cell's area goes by its own reach alone.
  claim every cell, found in result.covered {
    spec cutter = Cutter(reach.of_cell(cell).radians)
    identical(found, area.covered(@locator.hull, @tiling, cell, @cells[cell].area, cutter))
  }

  (covered, uncovered) = area.within(@locator.hull, @tiling, @cells.map(cell => cell.area), reach)
  Areas { covered, uncovered }
}

// Returns the edge of a cell's covered part, as a closed chain of arcs with that part on its left.
// A wholly covered cell has just its borders, and a reach of zero gives no arcs. A place on one of
// the outline's borders may belong to the other cell, and then goes by that cell's reach.
pub fn Regions.outline_within(self, cell: Size, reach: any CellReach) -> List<Arc> {
  require cell < @cells.size, reach.fits(@cells.size)

  claim outline.is_closed(result)

  outline.of_cell(@locator.hull, @tiling, cell, reach.of_cell(cell).radians)
}

// Returns each cell's neighbors within reach, in ascending order. They're the cells that it shares
// a covered stretch of border with, and not just a point. Both cells have to reach that border.
pub fn Regions.neighbors_within(self, reach: any CellReach) -> List<List<Size>> {
  require reach.fits(@cells.size)

  claim result.size == @cells.size

  // They're mutual and in order, and no cell is its own.
  claim every number, list in result {
    list.is_sorted() and every other in list {
      other != number and other < result.size and result[other].has(number)
    }
  }

  neighbors.within(@locator.hull, @tiling, reach)
}

// Returns the legs of `journey`, split wherever it goes out of reach or comes back. Only touching a
// rim makes no leg, but each waypoint has its own mark, if need be by a leg of no length.
pub fn Regions.journey_within(self, waypoints: [Direction], reach: any CellReach) -> List<MarkedLeg>
    fails OppositeWaypoints {
  require reach.fits(@cells.size)

  claim fails == any index in 0..waypoints.size - 1 {
    waypoints[index].distance_to(waypoints[index + 1]) >= pi - 1e-12
  }

  // The legs run in order with no gap, from the first waypoint to the last.
  claim if succeeds {
    leg.is_unbroken(result)
      and leg.runs_forward(result)
      and result.is_empty() == waypoints.is_empty()
  }

  claim if succeeds and waypoints.first() is some(first) { result[0].entry == first }
  claim if succeeds and waypoints.last() is some(last) {
    spec length = leg.distance_along(waypoints, waypoints.size - 1)
    result[result.size - 1].exit == last and result[result.size - 1].exit_distance == length
  }

  // When it has gone as far as a waypoint, it has that waypoint's own cell and mark.
  claim if succeeds {
    every index, waypoint in waypoints {
      if @owner(waypoint) returns cell {
        spec is_covered = @cells[cell].position.distance_to(waypoint) <= reach.of_cell(cell).radians
        spec distance = leg.distance_along(waypoints, index)
        leg.is_marked_at(result, cell, is_covered, distance)
      }
    }
  }

  marked_journey.legs(@locator, waypoints, reach)
}

// A place, with the cell that owns it and its distance from that cell's position.
pub data WorstServed { place: Direction, owner: Size, distance: F64 }

// Returns the place that's farthest from its owner, whose distance is the least reach that covers
// everything. Of several that tie, it always returns the same one.
pub fn Regions.worst_served(self) -> WorstServed {
  claim result.owner == @owner(result.place)
  claim identical(result.distance, @cells[result.owner].position.distance_to(result.place))

  place = farthest.place(@locator.hull, @tiling)
  owner = @owner(place)
  WorstServed { place, owner, distance: @cells[owner].position.distance_to(place) }
}
