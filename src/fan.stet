// Rules out most of a site's neighbors at once, as being farther from a place than the site is.

import ./cone { all_point_away, points_away }
import ./direction { Direction }
import ./exact { Vector }

// The neighbors are halved again and again, into runs. Each run's bounds are a few vectors that
// enclose the chords from the site to its neighbors.
pub type Fan {
  pub readonly site: Direction,
  pub readonly neighbors: List<Direction>,
  bounds: Map<Run, List<Vector>>,
}
  claim every run, bounds in @bounds { rules_out(bounds, @site, @neighbors, run) }

data Run { start: Size, end: Size }

// A run of up to this many isn't halved.
const short_run = 64

fn Run.halves(self) -> (Run, Run)? {
  if @end - @start <= short_run { return none }
  middle = (@start + @end) / 2
  (Run { start: @start, end: middle }, Run { start: middle, end: @end })
}

// Any place that the bounds point away from is nearer to the site than to all of the run.
spec fn rules_out(bounds: [Vector], site: Direction, neighbors: [Direction], run: Run) -> Bool {
  run.end <= neighbors.size and every place: Direction {
    if all_point_away(bounds, place) {
      every index in run.start..run.end { place.is_nearer_to(site, neighbors[index]) }
    }
  }
}

// Only speed depends on the neighbors being in order around the site.
pub fn Fan.new(site: Direction, take neighbors: List<Direction>) -> Fan {
  claim result.site == site and result.neighbors == neighbors

  var fan = Fan { site, neighbors, bounds: Map() }
  _ = fan.add_bounds(Run { start: 0, end: fan.neighbors.size })
  fan
}

fn Fan.add_bounds(edit self, run: Run) -> List<Vector> {
  require run.start + 2 <= run.end <= @neighbors.size

  claim rules_out(result, @site, @neighbors, run)

  inner = if run.halves() is some((first, second)) {
    // allow(may-not-terminate): each half is shorter than its run.
    @add_bounds(first) + @add_bounds(second)
  } else {
    @chords(run)
  }

  // The hull is convex, so the run bulges no farther than where its outer faces would meet.
  opening = @chords(Run { ..run, end: run.start + 2 })
  closing = @chords(Run { ..run, start: run.end - 2 })
  ridge = closing[0].cross(closing[1]).cross(opening[0].cross(opening[1]))
  edges = [opening[0], ridge, closing[1]]
  bounds = if cone.encloses(edges, inner) { edges.list() } else { inner }
  @bounds[run] = bounds
  bounds
}

fn Fan.chords(self, run: Run) -> List<Vector> {
  require run.start <= run.end <= @neighbors.size

  claim rules_out(result, @site, @neighbors, run)

  site = @site.exact()
  var chords = List<Vector>()
  for index in run.start..run.end {
    chord = site.chord_to(@neighbors[index].exact())
    prove every place: Direction {
      points_away(chord, place) == place.is_nearer_to(@site, @neighbors[index])
    } by {
      chord_points_away(@site, @neighbors[index], chord, place)
    }

    chords.push(chord)
  }

  chords
}

proof fn chord_points_away(site: Direction, rival: Direction, chord: Vector, place: Direction) {
  require chord.value() == site.value().chord_to(rival.value())

  claim points_away(chord, place) == place.is_nearer_to(site, rival)
}

// Returns the indexes of the neighbors that may be as near to a place as the site is.
pub fn Fan.contenders(self, place: Direction) -> List<Size> {
  claim every index, neighbor in @neighbors {
    result.has(index) or place.is_nearer_to(@site, neighbor)
  }

  @contenders_in(Run { start: 0, end: @neighbors.size }, place)
}

fn Fan.contenders_in(self, run: Run, place: Direction) -> List<Size> {
  require run.end <= @neighbors.size

  claim every index in run.start..run.end {
    result.has(index) or place.is_nearer_to(@site, @neighbors[index])
  }

  if cone.is_behind_all(place, @bounds[run]) { return [] }
  (first, second) =
    run.halves() else return List<Size>.filled_by(run.end - run.start, offset => run.start + offset)

  // allow(may-not-terminate): each half is shorter than its run.
  @contenders_in(first, place) + @contenders_in(second, place)
}
