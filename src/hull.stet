// Which sites are joined on their convex hull, for any number of sites in any layout.

part searchable

import random
import vectors { vec3 }
import ./curve
import ./direction { Direction }
import ./fan { Fan }
import ./mesh { Mesh }
import ./point { Point, Target }

// An edge of the hull, as seen from one of its ends. Its face lies between it and the next spoke.
pub data Spoke { neighbor: Size, face: Size }

// Each site's spokes run counterclockwise. A face is three sites that run counterclockwise around a
// circle with no site inside it, and several faces may have the same circle. With fewer than three
// sites there are no faces, and a spoke's `face` means nothing.
pub type Hull {
  pub readonly points: List<Point>,
  pub readonly spokes: List<List<Spoke>>,
  pub readonly faces: List<[Size; 3]>,
  sample: Sample?,
  // For the sites whose cells touch many more cells than they have neighbors.
  fans: Map<Size, Fan>,
  // The answers for the places where many sites may tie, since a search has to visit them all.
  answers: List<Answer>,
}
  claim @points.size > 0
  claim if @sample is some(sample) {
    every site in sample.sites { site < @points.size }
  }
  claim every site, fan in @fans { @is_fan_of(site, fan) }
  claim every answer in @answers { @is_right(answer.place, answer.site) }

type Answer { place: Direction, site: Size }

// A few of a hull's sites, drawn at random, with a hull of their own. Whatever the layout, the
// nearest of them to a place is likely to have only a few sites that are nearer still.
type Sample { sites: List<Size>, hull: Box<Hull> }

// A sample has one site in this many.
const thinning = 16

// Returns none if there are too few sites to need one.
fn Sample.from(points: [Point]) -> Sample? {
  claim if result is some(sample) {
    every site in sample.sites { site < points.size }
  }

  if points.size < 2 * thinning { return none }

  var rng = random.new(0)
  sites = rng.sample(List<Size>.filled_by(points.size, site => site), points.size / thinning)

  // allow(may-not-terminate): each sample is smaller than the last, so there are only a few.
  Sample { hull: Box.of(Hull(sites.map(site => points[site]))), sites }
}

// The points must all differ.
pub fn Hull.new(take points: List<Point>) -> Hull {
  require points.size > 0

  claim identical(result.points, points)

  sample = Sample.from(points)
  spokes = List.filled(points.size, List<Spoke>())
  var hull = Hull { points, spokes, faces: [], sample, fans: Map(), answers: [] }
  if hull.points.size == 2 {
    for site in 0..2 {
      hull.spokes[site].push(Spoke { neighbor: 1 - site, face: 0 })
    }
  } else if hull.points.size > 2 {
    hull.join(curve.insertion_order(hull.points))
  }

  for site in 0..hull.points.size {
    if hull.touches_many(site) {
      neighbors = hull.spokes[site].map(spoke => hull.points[spoke.neighbor].direction)
      hull.fans[site] = Fan(hull.points[site].direction, neighbors)
    }
  }

  var answers = List<Answer>()
  for place in hull.crowded_places() { answers.push(Answer { place, site: hull.search(place) }) }
  hull.answers = answers
  hull
}

// More spokes than this are too many to compare one by one, in whole numbers.
const many_spokes = 128

// If rounding moves a site just inside a ring, it gets spokes to many of the ring's sites, across
// borders that are too short to count.
fn Hull.touches_many(self, site: Size) -> Bool {
  spokes = @spokes[site]
  if spokes.size <= many_spokes { return false }

  var touched = 0
  for index in 2..spokes.size {
    (a, b, c) = (spokes[index - 2].neighbor, spokes[index - 1].neighbor, spokes[index].neighbor)
    if @points[b].is_near_circle(@points[c], @points[site], @points[a]) { touched += 1 }
  }

  touched > many_spokes
}

// Sites that tie are on one circle, and rounding only keeps many on a parallel or a meridian. This
// returns the poles of every parallel, and of each meridian that has a face. At most two have one.
fn Hull.crowded_places(self) -> List<Direction> {
  north = direction.toward(vec3(0.0, 0.0, 1.0))
  var places: List<Direction> = [north, north.opposite()]
  for face in @faces {
    first = @points[face[0]].direction
    if face.all(site => first.shares_meridian(@points[site].direction)) {
      places.push_unique(first.meridian_pole())
      places.push_unique(first.meridian_pole().opposite())
    }
  }

  places
}

fn Hull.join(edit self, take order: List<Size>) {
  proved require @fans.is_empty(), @answers.is_empty()

  var vertices = order.map(site => @points[site])
  (a, b, c) = (vertices[0], vertices[1], vertices[2])
  if vertices[3..].find_where(other => other.side_of_circle(a, b, c) != :on) is some(offset) {
    vertices.swap(3, 3 + offset)
    order.swap(3, 3 + offset)
    @read_mesh(Mesh(vertices), order)
    return
  }

  // Sites on one circle have a flat hull. So they become the base of a cone, whose tip is then
  // pressed flat.
  tip = point_off_circle(a, b, c)
  top = if tip.side_of_circle(a, b, c) == :inside {
    [order[0], order[1], order[2]]
  } else {
    [order[0], order[2], order[1]]
  }

  tip_site = @points.size
  vertices.insert(3, tip)
  order.insert(3, tip_site)
  @spokes.push([])
  @read_mesh(Mesh(vertices), order)

  for spoke in @spokes.remove(tip_site) {
    @faces[spoke.face] = top
    @spokes[spoke.neighbor].retain(other => other.neighbor != tip_site)
  }
}

// `sites` says which site each of the mesh's points is.
fn Hull.read_mesh(edit self, solid: Mesh, sites: [Size]) {
  proved require @fans.is_empty(), @answers.is_empty()

  for vertex, site in sites {
    @spokes[site] = solid.edges_from(vertex).map(edge => {
      Spoke { neighbor: sites[solid.destination(edge)], face: mesh.face_of(edge) }
    })
  }

  @faces = List.filled_by(solid.face_count(), face => {
    [a, b, c] = solid.vertices(face)
    [sites[a], sites[b], sites[c]]
  })
}

fn point_off_circle(a: Point, b: Point, c: Point) -> Point {
  for axis in [
    vec3(0.0, 0.0, 1.0),
    vec3(0.0, 0.0, -1.0),
    vec3(1.0, 0.0, 0.0),
    vec3(0.0, 1.0, 0.0),
  ] {
    candidate = Point(direction.toward(axis))
    if candidate.side_of_circle(a, b, c) != :on { return candidate }
  }

  panic("no circle passes through all four")
}

// Returns the site that's nearest to a place. Of several that are as near, it returns the first.
pub fn Hull.nearest(self, place: Direction) -> Size {
  claim result < @points.size
  claim if @is_searchable(place) {
    @is_nearest(place, result) and every earlier in 0..result { @is_nearer(place, result, earlier) }
  }

  answer = @answers.first_where(answer => answer.place == place) else return @search(place)
  answer.site
}

fn Hull.search(self, place: Direction) -> Size {
  claim @is_right(place, result)

  target = Target(place)
  @first_tied_with(@walk_to(target), target)
}

// Returns one of the sites that are nearest to the target.
fn Hull.walk_to(self, target: Target) -> Size {
  spec place = target.direction

  claim result < @points.size
  claim if @are_shortcuts_right(target) and @has_no_dead_end(place) { @is_nearest(place, result) }

  // Only speed depends on where the walk starts.
  var site = if @sample is some(sample) { sample.sites[sample.hull.walk_to(target)] } else { 0 }

  // The hull is convex, so a site with no nearer neighbor is the nearest of all.
  loop {
    var best = site
    spokes = @contenders(site, target.direction)
    for index, spoke in spokes {
      invariant if @are_shortcuts_right(target) {
        if best == site {
          every passed in 0..index { not @is_nearer(place, spokes[passed].neighbor, site) }
        } else {
          @is_nearer(place, best, site)
        }
      }

      if @side(target, best, spoke.neighbor) == :outside { best = spoke.neighbor }
    }

    if best == site { return site }
    site = best
  }
}

// The sites that tie for nearest share a face or an edge of the hull, so spokes connect them all.
fn Hull.first_tied_with(self, nearest: Size, target: Target) -> Size {
  spec place = target.direction
  spec is_sound = @are_shortcuts_right(target) and @is_nearest(place, nearest)

  claim result == nearest or result < @points.size
  claim if is_sound { @is_nearest(place, result) }
  claim if is_sound and @are_connected(@nearest_sites(place)) {
    every earlier in 0..result { not @is_nearest(place, earlier) }
  }

  var first = nearest, tied = Set.of([nearest]), pending: List<Size> = [nearest]
  while pending.pop() is some(site) {
    invariant tied.has(nearest)
      and is_least(first, tied)
      and every other in pending { tied.has(other) }
    invariant if is_sound { @is_explored(place, tied, pending) }

    spokes = @contenders(site, target.direction)
    for index, Spoke { neighbor, .. } in spokes {
      invariant tied.has(nearest)
        and is_least(first, tied)
        and every other in pending { tied.has(other) }
      invariant if is_sound { @is_explored(place, tied, pending + [site]) }
      invariant if is_sound { @leads_to_no_more(place, tied, spokes[..index]) }

      if not tied.has(neighbor) and @side(target, site, neighbor) == :on {
        first = min(first, neighbor)
        tied.add(neighbor)
        pending.push(neighbor)
      }
    }
  }

  proof if is_sound and @are_connected(@nearest_sites(place)) {
    closed_set_has_all(self, @nearest_sites(place), nearest, tied)
  }

  first
}

// Returns a site's spokes, but may leave out those to sites that are farther from the place.
fn Hull.contenders(self, site: Size, place: Direction) -> List<Spoke> {
  claim site < @spokes.size and every spoke in @spokes[site] {
    result.has(spoke) or @is_nearer(place, site, spoke.neighbor)
  }

  fan = @fans.get(site) else return @spokes[site]
  fan.contenders(place).map(index => @spokes[site][index])
}

fn Hull.side(self, target: Target, site: Size, rival: Size) -> point.Side {
  claim site < @points.size and rival < @points.size
  claim if @are_shortcuts_right(target) {
    (result == :inside) == @is_nearer(target.direction, site, rival)
      and (result == :outside) == @is_nearer(target.direction, rival, site)
  }

  target.side_of_border(@points[site], @points[rival])
}
