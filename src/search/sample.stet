// An aid to speed, which says where to start the walk to a place's nearest site.

import random
import ../hull { Hull }
import ../point { Point, Target }
import ./locator { Locator }

// A few of a hull's sites, drawn at random, with a locator of their own. Whatever the layout, the
// nearest of them to a place is likely to have only a few sites that are nearer still.
pub type Sample { pub readonly sites: List<Size>, locator: Box<Locator> }

// A sample has one site in this many.
pub const thinning = 16

// Returns none if there are too few sites to need one.
pub fn Sample.from(points: [Point]) -> Sample? {
  claim if result is some(sample) {
    every site in sample.sites { site < points.size }
  }

  if points.size < 2 * thinning { return none }

  var rng = random.new(0)
  sites = rng.sample(List<Size>.filled_by(points.size, site => site), points.size / thinning)

  // allow(may-not-terminate): each sample is smaller than the last, so there are only a few.
  Sample { locator: Box.of(Locator(Hull(sites.map(site => points[site])))), sites }
}

// Returns one of the sample's sites that are nearest to the target.
pub fn Sample.site_near(self, target: Target) -> Size {
  claim @sites.has(result)

  @sites[@locator.walk_to(target)]
}
