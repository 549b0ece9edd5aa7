// Gathers sites that are in the same place.

part proofs/coincidence

import vectors { Vec3 }
import ./direction { Direction }

// In radians. It's far more than rounding can move a site, and is 6 micrometers on Earth.
pub const tolerance = 1e-12

// `leaders` has the first site of each group, and `of_site` has each site's group.
pub data Groups { leaders: List<Size>, of_site: List<Size> }

// Each site joins the earliest group whose leader is within the tolerance, or else starts its own.
// Only leaders count, so a chain of close sites can't stretch a group.
pub fn group(positions: [Direction]) -> Groups {
  claim result.of_site.size == positions.size
  claim every group in result.of_site { group < result.leaders.size }
  claim every leader in result.leaders { leader < positions.size }
  claim every group, leader in result.leaders { result.of_site[leader] == group }
  claim every site, group in result.of_site {
    result.leaders[group] == site or coincide(positions[result.leaders[group]], positions[site])
  }

  // A leader is its group's first site, and groups are in their leaders' order.
  claim every site, group in result.of_site { result.leaders[group] <= site }
  claim every group, leader in result.leaders {
    every earlier in 0..group { result.leaders[earlier] < leader }
  }

  claim every site, group in result.of_site {
    every earlier in 0..site {
      if positions[earlier] == positions[site] { result.of_site[earlier] == group }
    }
  }

  claim every site, group in result.of_site {
    every earlier in 0..group {
      not is_surely_coincident(positions[result.leaders[earlier]], positions[site])
    }
  }

  var leaders = List<Size>(), of_site = List<Size>(), grid = Grid {}
  for site, position in positions {
    invariant grid.homes.size == leaders.size and of_site.size == site
    invariant every group, leader in leaders {
      leader < site and identical(grid.homes[group], home_of(positions[leader]))
    }

    invariant every earlier, group in of_site {
      is_first_to_join(positions, leaders, earlier, group)
    }

    proof can_join_itself(position)
    joined = grid.near(position).first_where(group => coincide(positions[leaders[group]], position))
    prove every group in 0..leaders.size {
      can_join(position, positions[leaders[group]])
        == (grid.near(position).has(group) and coincide(positions[leaders[group]], position))
    }

    prove every group in 0..(joined else leaders.size) {
      not can_join(position, positions[leaders[group]])
    }

    if joined is some(group) {
      prove is_first_to_join(positions, leaders, site, group)
      of_site.push(group)
    } else {
      grid.add(position, leaders.size)
      of_site.push(leaders.size)
      leaders.push(site)
      prove is_first_to_join(positions, leaders, site, leaders.size - 1)
    }
  }

  Groups { leaders, of_site }
}

// Returns the sites in each group.
pub fn Groups.members(self) -> List<List<Size>> {
  claim result.size == @leaders.size
  claim every group, sites in result { sites == sites_in(@of_site, group) }

  var members = List.filled(@leaders.size, List<Size>())
  for site, group in @of_site {
    invariant every other, sites in members {
      sites == range_list(0, site).filter(earlier => @of_site[earlier] == other)
    }

    members[group].push(site)
  }

  members
}

pub spec fn sites_in(of_site: [Size], group: Int) -> [Int] {
  range_list(0, of_site.size).filter(site => of_site[site] == group)
}

fn coincide(a: Direction, b: Direction) -> Bool {
  claim result == (a.distance_to(b) <= 1e-12)

  a.distance_to(b) <= tolerance
}

spec fn is_first_to_join(positions: [Direction], leaders: [Size], site: Size, group: Size) -> Bool {
  site < positions.size and group < leaders.size and every other in 0..=group {
    leaders[other] < positions.size
      and can_join(positions[site], positions[leaders[other]]) == (other == group)
  }
}

spec fn can_join(position: Direction, leader: Direction) -> Bool {
  opaque

  is_searched(home_of(leader), position) and coincide(leader, position)
}

// The second condition follows from the first. That's only tested, since the prover can't follow
// the arc tangent in `distance_to`.
pub spec fn is_surely_coincident(a: Direction, b: Direction) -> Bool {
  opaque

  coincide(a, b) and are_close_on_each_axis(a, b)
}

spec fn are_close_on_each_axis(a: Direction, b: Direction) -> Bool {
  gap = a.vector() - b.vector()
  gap.x.abs() <= 1.005e-12 and gap.y.abs() <= 1.005e-12 and gap.z.abs() <= 1.005e-12
}

type Cube = (Int, Int, Int)

// Groups, by the small cube of space that their leader is in. `homes` has each group's cube.
type Grid { cubes: Map<Cube, List<Size>> = Map(), homes: ProofOnly<List<Cube>> = proof_only([]) }
  claim every group, home in @homes {
    @cubes.get(home) is some(groups) and any other in groups { other == group }
  }
  claim every cube, groups in @cubes {
    every group in groups { group < @homes.size and @homes[group] == cube }
  }

// A cube is wide enough that a search usually looks in just one, and has room for few leaders.
const cube_width = 16.0 * tolerance

// How far a search looks along each axis. The extra hundredth allows for rounding.
const search_margin = 1.01 * tolerance

fn cube_at(vector: Vec3<F64>) -> Cube {
  proved require -2.0 <= vector.x <= 2.0, -2.0 <= vector.y <= 2.0, -2.0 <= vector.z <= 2.0

  (slab_at(vector.x), slab_at(vector.y), slab_at(vector.z))
}

fn slab_at(coordinate: F64) -> Int {
  proved require -2.0 <= coordinate <= 2.0
  claim never panics
  claim -(1 << 40) <= result <= 1 << 40

  (coordinate / cube_width).round().to_int() else panic("a unit vector's parts are at most 1")
}

fn home_of(position: Direction) -> Cube {
  claim never panics

  cube_at(position.vector())
}

// Returns the first and the last of the cubes that a position's group might be in.
fn cubes_around(position: Direction) -> (Cube, Cube) {
  claim never panics

  (cube_at(position.vector() - search_margin), cube_at(position.vector() + search_margin))
}

spec fn is_searched(cube: Cube, position: Direction) -> Bool {
  (low, high) = cubes_around(position)
  is_between(low, cube, high)
}

spec fn is_between(low: Cube, cube: Cube, high: Cube) -> Bool {
  low.0 <= cube.0 <= high.0 and low.1 <= cube.1 <= high.1 and low.2 <= cube.2 <= high.2
}

fn Grid.add(edit self, position: Direction, group: Size) {
  proved require group == @homes.size
  claim @homes == old @homes + [home_of(position)]

  home = home_of(position)
  @cubes.get_or_insert(home, []).push(group)
  @homes = proof_only(@homes + [home])
}

// Returns the groups that a position might join, earliest first.
fn Grid.near(self, position: Direction) -> List<Size> {
  claim result.is_sorted()
  claim every group in result { group < @homes.size and is_searched(@homes[group], position) }
  claim every group, home in @homes {
    if is_searched(home, position) { result.has(group) }
  }

  (low, high) = cubes_around(position)
  var found = List<Size>()
  for x in low.0..high.0 + 1 {
    invariant @has_found(found, low, high, (x, low.1, low.2))

    for y in low.1..high.1 + 1 {
      invariant @has_found(found, low, high, (x, y, low.2))

      for z in low.2..high.2 + 1 {
        invariant @has_found(found, low, high, (x, y, z))

        if @cubes.get((x, y, z)) is some(groups) { found.extend(groups) }
      }
    }
  }

  found.sort()
  found
}

// Whether `found` has only groups from `low` to `high`, and all of those that come before `next`.
spec fn Grid.has_found(self, found: [Size], low: Cube, high: Cube, next: Cube) -> Bool {
  (every group in found { group < @homes.size and is_between(low, @homes[group], high) })
    and every group, home in @homes {
      if is_between(low, home, high) and home < next { found.has(group) }
    }
}
