// Finds the site that is nearest to a place, by walking over the hull to ever nearer sites.
//
// The walk is right by itself. Three aids make it quick, and each has a module in this folder.

part searchable

import ../direction { Direction }
import ../hull { Hull, Spoke }
import ../point { Target }
import ./fan { Fan }
import ./poles
import ./sample { Sample }

pub type Locator {
  pub readonly hull: Hull,
  // Starts a walk near its end.
  sample: Sample?,
  // These save trying every spoke of a site whose cell touches many others.
  fans: Map<Size, Fan>,
  // These save visiting every site that ties for a ring's pole.
  answers: List<Answer>,
}
  claim if @sample is some(sample) {
    every site in sample.sites { site < @hull.points.size }
  }
  claim every site, fan in @fans { fan.is_for(@hull, site) }
  claim every answer in @answers { is_right(@hull, answer.place, answer.site) }

type Answer { place: Direction, site: Size }

pub fn Locator.new(take hull: Hull) -> Locator {
  claim identical(result.hull, hull)

  (sample, fans) = (Sample.from(hull.points), fan.where_needed(hull))
  var locator = Locator { hull, sample, fans, answers: [] }
  locator.answers =
    poles.of_rings(locator.hull).map(place => Answer { place, site: locator.search(place) })

  locator
}

// Returns the site that's nearest to a place. Of several that are as near, it returns the first.
pub fn Locator.nearest(self, place: Direction) -> Size {
  claim result < @hull.points.size
  claim if is_searchable(@hull, place) {
    is_nearest(@hull, place, result)
      and every earlier in 0..result { is_nearer(@hull, place, result, earlier) }
  }

  answer = @answers.first_where(answer => answer.place == place) else return @search(place)
  answer.site
}

fn Locator.search(self, place: Direction) -> Size {
  claim is_right(@hull, place, result)

  target = Target(place)
  @first_tied_with(@walk_to(target), target)
}

// Returns one of the sites that are nearest to the target.
internal fn Locator.walk_to(self, target: Target) -> Size {
  spec place = target.direction

  claim result < @hull.points.size
  claim if are_shortcuts_right(@hull, target) and has_no_dead_end(@hull, place) {
    is_nearest(@hull, place, result)
  }

  // Only speed depends on where the walk starts.
  var site = if @sample is some(sample) { sample.site_near(target) } else { 0 }

  // The hull is convex, so a site with no nearer neighbor is the nearest of all.
  loop {
    var best = site
    spokes = @contenders(site, target.direction)
    for index, spoke in spokes {
      invariant if are_shortcuts_right(@hull, target) {
        if best == site {
          every passed in 0..index { not is_nearer(@hull, place, spokes[passed].neighbor, site) }
        } else {
          is_nearer(@hull, place, best, site)
        }
      }

      if @side(target, best, spoke.neighbor) == :outside { best = spoke.neighbor }
    }

    if best == site { return site }
    site = best
  }
}

// The sites that tie for nearest share a face or an edge of the hull, so spokes connect them all.
fn Locator.first_tied_with(self, nearest: Size, target: Target) -> Size {
  spec place = target.direction
  spec is_sound = are_shortcuts_right(@hull, target) and is_nearest(@hull, place, nearest)

  claim result == nearest or result < @hull.points.size
  claim if is_sound { is_nearest(@hull, place, result) }
  claim if is_sound and are_connected(@hull, nearest_sites(@hull, place)) {
    every earlier in 0..result { not is_nearest(@hull, place, earlier) }
  }

  var first = nearest, tied = Set.of([nearest]), pending: List<Size> = [nearest]
  while pending.pop() is some(site) {
    invariant tied.has(nearest)
      and is_least(first, tied)
      and every other in pending { tied.has(other) }
    invariant if is_sound { is_explored(@hull, place, tied, pending) }

    spokes = @contenders(site, target.direction)
    for index, Spoke { neighbor, .. } in spokes {
      invariant tied.has(nearest)
        and is_least(first, tied)
        and every other in pending { tied.has(other) }
      invariant if is_sound { is_explored(@hull, place, tied, pending + [site]) }
      invariant if is_sound { leads_to_no_more(@hull, place, tied, spokes[..index]) }

      if not tied.has(neighbor) and @side(target, site, neighbor) == :on {
        first = min(first, neighbor)
        tied.add(neighbor)
        pending.push(neighbor)
      }
    }
  }

  proof if is_sound and are_connected(@hull, nearest_sites(@hull, place)) {
    closed_set_has_all(@hull, nearest_sites(@hull, place), nearest, tied)
  }

  first
}

// Returns a site's spokes, but may leave out those to sites that are farther from the place.
fn Locator.contenders(self, site: Size, place: Direction) -> List<Spoke> {
  claim site < @hull.spokes.size and every spoke in @hull.spokes[site] {
    result.has(spoke) or is_nearer(@hull, place, site, spoke.neighbor)
  }

  fan = @fans.get(site) else return @hull.spokes[site]
  fan.contenders(place).map(index => @hull.spokes[site][index])
}

fn Locator.side(self, target: Target, site: Size, rival: Size) -> point.Side {
  claim site < @hull.points.size and rival < @hull.points.size
  claim if are_shortcuts_right(@hull, target) {
    (result == :inside) == is_nearer(@hull, target.direction, site, rival)
      and (result == :outside) == is_nearer(@hull, target.direction, rival, site)
  }

  target.side_of_border(@hull.points[site], @hull.points[rival])
}
