// What the search for a place's nearest site relies on, in the words that its claims use.

part of hull

// The search is proved right for any hull and place of which this is true. That it's true of each
// hull that `Hull.new` builds is only tested.
pub spec fn Hull.is_searchable(self, place: Direction) -> Bool {
  @are_shortcuts_right(Target(place))
    and @has_no_dead_end(place)
    and @are_connected(@nearest_sites(place))
}

// Whether a site is all that `nearest` claims of its result.
spec fn Hull.is_right(self, place: Direction, site: Int) -> Bool {
  site < @points.size
    and if @is_searchable(place) {
      @is_nearest(place, site) and every earlier in 0..site { @is_nearer(place, site, earlier) }
    }
}

spec fn Hull.is_fan_of(self, site: Size, fan: Fan) -> Bool {
  site < @points.size
    and site < @spokes.size
    and fan.site == @points[site].direction
    and fan.neighbors.size == @spokes[site].size
    and every index, spoke in @spokes[site] {
      spoke.neighbor < @points.size and fan.neighbors[index] == @points[spoke.neighbor].direction
    }
}

spec fn Hull.are_shortcuts_right(self, target: Target) -> Bool {
  opaque

  every site in 0..@points.size {
    every rival in 0..@points.size { target.is_shortcut_right(@points[site], @points[rival]) }
  }
}

// Each site is a nearest one, or else has a spoke to a nearer one.
spec fn Hull.has_no_dead_end(self, place: Direction) -> Bool {
  opaque

  @spokes.size == @points.size and every site in 0..@points.size {
    @is_nearest(place, site)
      or any spoke in @spokes[site] { @is_nearer(place, spoke.neighbor, site) }
  }
}

// Spokes lead from each of these sites to all of them, by way of no others.
spec fn Hull.are_connected(self, sites: [Int]) -> Bool {
  opaque

  every start in sites {
    spec found = reached(@spokes, sites, start, sites.size)
    every site in sites { found.has(site) }
  }
}

// Returns those of `sites` that are no more than so many steps from `start`.
spec fn reached(spokes: [List<Spoke>], sites: [Int], start: Int, steps: Int) -> [Int] {
  if steps <= 0 { return [start] }
  before = reached(spokes, sites, start, steps - 1)
  sites.filter(site => before.has(site) or before.any(other => is_joined(spokes, other, site)))
}

spec fn is_joined(spokes: [List<Spoke>], site: Int, other: Int) -> Bool {
  0 <= site < spokes.size and any spoke in spokes[site] { spoke.neighbor == other }
}

spec fn Hull.nearest_sites(self, place: Direction) -> [Int] {
  claim every site in 0..@points.size { result.has(site) == @is_nearest(place, site) }

  nearest_among(@points, place)
}

spec fn nearest_among(points: [Point], place: Direction) -> [Int] {
  range_list(0, points.size).filter(site => {
    every other in 0..points.size { not is_nearer_among(points, place, other, site) }
  })
}

pub spec fn Hull.is_nearest(self, place: Direction, site: Int) -> Bool {
  0 <= site < @points.size and every other in 0..@points.size { not @is_nearer(place, other, site) }
}

pub spec fn Hull.is_nearer(self, place: Direction, site: Int, rival: Int) -> Bool {
  is_nearer_among(@points, place, site, rival)
}

spec fn is_nearer_among(points: [Point], place: Direction, site: Int, rival: Int) -> Bool {
  0 <= site < points.size
    and 0 <= rival < points.size
    and place.is_nearer_to(points[site].direction, points[rival].direction)
}

spec fn is_least(site: Int, sites: Set<Size>) -> Bool {
  sites.has(site) and every other in sites { site <= other }
}

// All the sites in `tied` are nearest, and only the pending ones can have a spoke to another.
spec fn Hull.is_explored(self, place: Direction, tied: Set<Size>, pending: [Size]) -> Bool {
  every site in tied {
    @is_nearest(place, site)
      and (pending.has(site)
        or (site < @spokes.size and @leads_to_no_more(place, tied, @spokes[site])))
  }
}

spec fn Hull.leads_to_no_more(self, place: Direction, tied: Set<Size>, spokes: [Spoke]) -> Bool {
  every spoke in spokes {
    tied.has(spoke.neighbor) or not @is_nearest(place, spoke.neighbor)
  }
}

// If spokes lead from a set to no more of some connected sites, it has none of them or all.
proof fn closed_set_has_all(hull: Hull, sites: [Int], start: Int, set: Set<Size>) {
  require hull.are_connected(sites), sites.has(start), set.has(start)
  require every site in set {
    every other in sites { set.has(other) or not is_joined(hull.spokes, site, other) }
  }

  claim every site in sites { set.has(site) }

  closed_set_has_reached(hull, sites, start, set, sites.size)
}

proof fn closed_set_has_reached(hull: Hull, sites: [Int], start: Int, set: Set<Size>, steps: Int) {
  require set.has(start)
  require every site in set {
    every other in sites { set.has(other) or not is_joined(hull.spokes, site, other) }
  }

  claim every site in reached(hull.spokes, sites, start, steps) { set.has(site) }

  if steps > 0 { closed_set_has_reached(hull, sites, start, set, steps - 1) }
}
