// Gathers sites that are in the same place.

import vectors { Vec3 }
import ./direction { Direction }

// In radians. It's far more than rounding can move a site, and is 6 micrometers on Earth.
pub const tolerance = 1e-12

// `leaders` has the first site of each group, and `of_site` has each site's group.
pub data Groups { leaders: List<Size>, of_site: List<Size> }

// Each site joins the earliest group whose leader is within the tolerance, or else starts its own.
// Only leaders count, so a chain of close sites can't stretch a group.
pub fn group(positions: [Direction]) -> Groups {
  claim result.of_site.size == positions.size
  claim every group in result.of_site { group < result.leaders.size }
  claim every leader in result.leaders { leader < positions.size }
  claim every group, leader in result.leaders { result.of_site[leader] == group }
  claim every site, group in result.of_site {
    result.leaders[group] == site or coincide(positions[result.leaders[group]], positions[site])
  }

  var leaders = List<Size>(), of_site = List<Size>(), grid = Grid {}
  for site, position in positions {
    joined = grid.near(position).first_where(group => coincide(positions[leaders[group]], position))
    if joined is some(group) {
      of_site.push(group)
    } else {
      grid.add(position, leaders.size)
      of_site.push(leaders.size)
      leaders.push(site)
    }
  }

  Groups { leaders, of_site }
}

// Returns the sites in each group.
pub fn Groups.members(self) -> List<List<Size>> {
  claim result.size == @leaders.size
  claim every group, sites in result { sites == sites_in(@of_site, group) }

  var members = List.filled(@leaders.size, List<Size>())
  for site, group in @of_site {
    invariant every other, sites in members {
      sites == range_list(0, site).filter(earlier => @of_site[earlier] == other)
    }

    members[group].push(site)
  }

  members
}

pub spec fn sites_in(of_site: [Size], group: Int) -> [Int] {
  range_list(0, of_site.size).filter(site => of_site[site] == group)
}

fn coincide(a: Direction, b: Direction) -> Bool { a.distance_to(b) <= tolerance }

// Groups, by the small cube of space that their leader is in.
type Grid { cubes: Map<(Int, Int, Int), List<Size>> = Map() }

// A cube is wide enough that a search usually looks in just one, and has room for few leaders.
const cube_width = 16.0 * tolerance

fn cube_at(vector: Vec3<F64>) -> (Int, Int, Int) {
  (slab_at(vector.x), slab_at(vector.y), slab_at(vector.z))
}

fn slab_at(coordinate: F64) -> Int {
  (coordinate / cube_width).round().to_int() else panic("a unit vector's parts are at most 1")
}

fn Grid.add(edit self, position: Direction, group: Size) {
  @cubes.get_or_insert(cube_at(position.vector()), []).push(group)
}

// Returns the groups that a position might join, earliest first.
fn Grid.near(self, position: Direction) -> List<Size> {
  // The extra hundredth allows for rounding.
  reach = Vec3 { x: tolerance, y: tolerance, z: tolerance } * 1.01
  (low, high) = (cube_at(position.vector() - reach), cube_at(position.vector() + reach))
  var found = List<Size>()
  for x in low.0..=high.0 {
    for y in low.1..=high.1 {
      for z in low.2..=high.2 {
        if @cubes.get((x, y, z)) is some(groups) { found.extend(groups) }
      }
    }
  }

  found.sort()
  found
}
