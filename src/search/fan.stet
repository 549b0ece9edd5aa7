// An aid to speed, which rules out most of a site's neighbors at once, as being farther from a
// place than the site is.

import ../direction { Direction }
import ../exact { Vector }
import ../hull { Hull }
import ./cone { all_point_away, points_away }

// The neighbors are halved again and again, into batches. Each batch's bounds are a few vectors
// that enclose the chords from the site to its neighbors.
pub type Fan {
  pub readonly site: Direction,
  pub readonly neighbors: List<Direction>,
  bounds: Map<Batch, List<Vector>>,
}
  claim every batch, bounds in @bounds { rules_out(bounds, @site, @neighbors, batch) }

// Returns a fan for each site whose cell touches many more cells than it has neighbors.
pub fn where_needed(hull: Hull) -> Map<Size, Fan> {
  claim every site, fan in result { fan.is_for(hull, site) }

  var fans = Map<Size, Fan>()
  for site in 0..hull.points.size {
    if touches_many(hull, site) {
      neighbors = hull.spokes[site].map(spoke => hull.points[spoke.neighbor].direction)
      fans[site] = Fan(hull.points[site].direction, neighbors)
    }
  }

  fans
}

// Whether it's this site's fan, with a neighbor for each spoke, in the same order.
pub spec fn Fan.is_for(self, hull: Hull, site: Size) -> Bool {
  site < hull.points.size
    and site < hull.spokes.size
    and @site == hull.points[site].direction
    and @neighbors.size == hull.spokes[site].size
    and every index, spoke in hull.spokes[site] {
      spoke.neighbor < hull.points.size
        and @neighbors[index] == hull.points[spoke.neighbor].direction
    }
}

// More spokes than this are too many to compare one by one, in whole numbers.
const many_spokes = 128

// If rounding moves a site just inside a ring, it gets spokes to many of the ring's sites, across
// borders that are too short to count. Such a spoke ends almost on the circle through the site and
// the ends of the spokes on either side.
fn touches_many(hull: Hull, site: Size) -> Bool {
  points = hull.points
  spokes = hull.spokes[site]
  if spokes.size <= many_spokes { return false }

  // This takes each three spokes in a row, and judges the middle one. It needn't wrap round to
  // judge the first and the last, since only speed depends on the count, and two hardly change it.
  var touched = 0
  for index in 2..spokes.size {
    (a, b, c) = (spokes[index - 2].neighbor, spokes[index - 1].neighbor, spokes[index].neighbor)
    if points[b].is_near_circle(points[c], points[site], points[a]) { touched += 1 }
  }

  touched > many_spokes
}

data Batch { start: Size, end: Size }

// A batch of up to this many isn't halved.
const small_batch = 64

fn Batch.halves(self) -> (Batch, Batch)? {
  if @end - @start <= small_batch { return none }
  middle = (@start + @end) / 2
  (Batch { start: @start, end: middle }, Batch { start: middle, end: @end })
}

// Any place that the bounds point away from is nearer to the site than to all of the batch.
spec fn rules_out(bounds: [Vector], site: Direction, neighbors: [Direction], batch: Batch) -> Bool {
  batch.end <= neighbors.size and every place: Direction {
    if all_point_away(bounds, place) {
      every index in batch.start..batch.end { place.is_nearer_to(site, neighbors[index]) }
    }
  }
}

// Only speed depends on the neighbors being in order around the site.
pub fn Fan.new(site: Direction, take neighbors: List<Direction>) -> Fan {
  claim result.site == site and result.neighbors == neighbors

  var fan = Fan { site, neighbors, bounds: Map() }
  _ = fan.add_bounds(Batch { start: 0, end: fan.neighbors.size })
  fan
}

fn Fan.add_bounds(edit self, batch: Batch) -> List<Vector> {
  require batch.start + 2 <= batch.end <= @neighbors.size

  claim rules_out(result, @site, @neighbors, batch)

  inner = if batch.halves() is some((first, second)) {
    // allow(may-not-terminate): each half is smaller than its batch.
    @add_bounds(first) + @add_bounds(second)
  } else {
    @chords(batch)
  }

  // The hull is convex, so the batch bulges no farther than where its outer faces would meet.
  opening = @chords(Batch { ..batch, end: batch.start + 2 })
  closing = @chords(Batch { ..batch, start: batch.end - 2 })
  ridge = closing[0].cross(closing[1]).cross(opening[0].cross(opening[1]))
  edges = [opening[0], ridge, closing[1]]
  bounds = if cone.encloses(edges, inner) { edges.list() } else { inner }
  @bounds[batch] = bounds
  bounds
}

fn Fan.chords(self, batch: Batch) -> List<Vector> {
  require batch.start <= batch.end <= @neighbors.size

  claim rules_out(result, @site, @neighbors, batch)

  site = @site.exact()
  var chords = List<Vector>()
  for index in batch.start..batch.end {
    chord = site.chord_to(@neighbors[index].exact())
    prove every place: Direction {
      points_away(chord, place) == place.is_nearer_to(@site, @neighbors[index])
    } by {
      chord_points_away(@site, @neighbors[index], chord, place)
    }

    chords.push(chord)
  }

  chords
}

proof fn chord_points_away(site: Direction, rival: Direction, chord: Vector, place: Direction) {
  require chord.value() == site.value().chord_to(rival.value())

  claim points_away(chord, place) == place.is_nearer_to(site, rival)
}

// Returns the indexes of the neighbors that may be as near to a place as the site is.
pub fn Fan.contenders(self, place: Direction) -> List<Size> {
  claim every index, neighbor in @neighbors {
    result.has(index) or place.is_nearer_to(@site, neighbor)
  }

  @contenders_in(Batch { start: 0, end: @neighbors.size }, place)
}

fn Fan.contenders_in(self, batch: Batch, place: Direction) -> List<Size> {
  require batch.end <= @neighbors.size

  claim every index in batch.start..batch.end {
    result.has(index) or place.is_nearer_to(@site, @neighbors[index])
  }

  if cone.is_behind_all(place, @bounds[batch]) { return [] }
  (first, second) = batch.halves()
    else return List<Size>.filled_by(batch.end - batch.start, offset => batch.start + offset)

  // allow(may-not-terminate): each half is smaller than its batch.
  @contenders_in(first, place) + @contenders_in(second, place)
}
