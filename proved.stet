// Rules that compare two calls, and the types that the generic calls are proved for.

import ./globe { CellReach, Direction, Reach, Reaches, Regions }

// A cell's outline is the one that its own distance gives as the one reach. So it's the same
// whatever the other cells' reaches are.
pub proof fn outline_is_own(regions: Regions<Int>, reaches: Reaches, cell: Size) {
  require cell < regions.cells.size, reaches.fits(regions.cells.size)

  spec own = reaches.of_cell(cell)
  claim identical(regions.outline_within(cell, reaches), regions.outline_within(cell, own))
}

// So is its covered area.
pub proof fn area_is_own(regions: Regions<Int>, reaches: Reaches, cell: Size) {
  require cell < regions.cells.size, reaches.fits(regions.cells.size)

  claim if regions.areas_within(reaches) returns areas {
    if regions.areas_within(reaches.of_cell(cell)) returns alone {
      identical(areas.covered[cell], alone.covered[cell])
    }
  }
}

// A generic call's claims are proved for the types that it's given, so this gives each both kinds.
pub fn use_both_kinds(regions: Regions<Int>, one: Reach, each_own: Reaches, places: [Direction]) {
  use_every_call(regions, one, places)
  use_every_call(regions, each_own, places)
}

fn use_every_call(regions: Regions<Int>, reach: any CellReach, places: [Direction]) {
  for place in places { _ = regions.server(place, reach) }
  _ = regions.areas_within(reach)
  _ = regions.outline_within(0, reach)
  _ = regions.neighbors_within(reach)
  _ = regions.journey_within(places, reach)
}
