// How much work a call does. These count steps, so that they don't depend on the machine.

import globe { Direction, Regions }
import math { tau }
import random
import /src/point { Target }
import ./layouts { anywhere, at, divide_among }

fn expect_quick_owners(regions: Regions<Int>, places: [Direction]) {
  tested claim Target.side_of_border.calls.size <= 300 * places.size

  for place in places { _ = regions.owner(place) }
}

test "an owner is found without walking round an oval of sites" {
  var rng = random.new(1)
  regions = divide_among(List.filled_by(4000, index => {
    turn = tau * F64(index) / 4000.0
    at(20.0 * turn.sin(), 40.0 * turn.cos())
  }))

  expect_quick_owners(regions, List.filled_by(40, _ => anywhere(edit rng)))
}
