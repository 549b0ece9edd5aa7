// What the search for a place's nearest site relies on, in the words that its claims use.

part of locator

// The search is proved right for any hull and place of which this is true. That it's true of each
// hull that `Hull.new` builds is only tested.
pub spec fn is_searchable(hull: Hull, place: Direction) -> Bool {
  are_shortcuts_right(hull, Target(place))
    and has_no_dead_end(hull, place)
    and are_connected(hull, nearest_sites(hull, place))
}

// Whether a site is all that `nearest` claims of its result.
spec fn is_right(hull: Hull, place: Direction, site: Int) -> Bool {
  site < hull.points.size
    and if is_searchable(hull, place) {
      is_nearest(hull, place, site)
        and every earlier in 0..site { is_nearer(hull, place, site, earlier) }
    }
}

spec fn are_shortcuts_right(hull: Hull, target: Target) -> Bool {
  opaque

  every site in 0..hull.points.size {
    every rival in 0..hull.points.size {
      target.is_shortcut_right(hull.points[site], hull.points[rival])
    }
  }
}

// Each site is a nearest one, or else has a spoke to a nearer one.
spec fn has_no_dead_end(hull: Hull, place: Direction) -> Bool {
  opaque

  hull.spokes.size == hull.points.size and every site in 0..hull.points.size {
    is_nearest(hull, place, site)
      or any spoke in hull.spokes[site] { is_nearer(hull, place, spoke.neighbor, site) }
  }
}

// Spokes lead from each of these sites to all of them, by way of no others.
spec fn are_connected(hull: Hull, sites: [Int]) -> Bool {
  opaque

  every start in sites {
    spec found = reached(hull.spokes, sites, start, sites.size)
    every site in sites { found.has(site) }
  }
}

// Returns those of `sites` that are no more than so many steps from `start`.
spec fn reached(spokes: [List<Spoke>], sites: [Int], start: Int, steps: Int) -> [Int] {
  if steps <= 0 { return [start] }
  before = reached(spokes, sites, start, steps - 1)
  sites.filter(site => before.has(site) or before.any(other => is_joined(spokes, other, site)))
}

spec fn is_joined(spokes: [List<Spoke>], site: Int, other: Int) -> Bool {
  0 <= site < spokes.size and any spoke in spokes[site] { spoke.neighbor == other }
}

spec fn nearest_sites(hull: Hull, place: Direction) -> [Int] {
  claim every site in 0..hull.points.size { result.has(site) == is_nearest(hull, place, site) }

  range_list(0, hull.points.size).filter(site => is_nearest(hull, place, site))
}

spec fn is_nearest(hull: Hull, place: Direction, site: Int) -> Bool {
  0 <= site < hull.points.size
    and every other in 0..hull.points.size { not is_nearer(hull, place, other, site) }
}

spec fn is_nearer(hull: Hull, place: Direction, site: Int, rival: Int) -> Bool {
  0 <= site < hull.points.size
    and 0 <= rival < hull.points.size
    and place.is_nearer_to(hull.points[site].direction, hull.points[rival].direction)
}

spec fn is_least(site: Int, sites: Set<Size>) -> Bool {
  sites.has(site) and every other in sites { site <= other }
}

// All the sites in `tied` are nearest, and only the pending ones can have a spoke to another.
spec fn is_explored(hull: Hull, place: Direction, tied: Set<Size>, pending: [Size]) -> Bool {
  every site in tied {
    is_nearest(hull, place, site)
      and (pending.has(site)
        or (site < hull.spokes.size and leads_to_no_more(hull, place, tied, hull.spokes[site])))
  }
}

spec fn leads_to_no_more(hull: Hull, place: Direction, tied: Set<Size>, spokes: [Spoke]) -> Bool {
  every spoke in spokes {
    tied.has(spoke.neighbor) or not is_nearest(hull, place, spoke.neighbor)
  }
}

// If spokes lead from a set to no more of some connected sites, it has none of them or all.
proof fn closed_set_has_all(hull: Hull, sites: [Int], start: Int, set: Set<Size>) {
  require are_connected(hull, sites), sites.has(start), set.has(start)
  require every site in set {
    every other in sites { set.has(other) or not is_joined(hull.spokes, site, other) }
  }

  claim every site in sites { set.has(site) }

  closed_set_has_reached(hull, sites, start, set, sites.size)
}

proof fn closed_set_has_reached(hull: Hull, sites: [Int], start: Int, set: Set<Size>, steps: Int) {
  require set.has(start)
  require every site in set {
    every other in sites { set.has(other) or not is_joined(hull.spokes, site, other) }
  }

  claim every site in reached(hull.spokes, sites, start, steps) { set.has(site) }

  if steps > 0 { closed_set_has_reached(hull, sites, start, set, steps - 1) }
}
