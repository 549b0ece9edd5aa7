// Which sites `divide` puts in which cells.

import globe { Direction, NoSites, Site }
import random
import ./helpers/layouts { Layout }
import ./helpers/places { at, divide_among }

expect globe.divide(List<Site<Text>>()) fails NoSites {}
expect "{NoSites {}}" == "there are no sites to divide the sphere among"

test "coincident sites share a cell, and keep their labels" {
  regions = globe.divide([
    Site<Text> { label: "pole", position: at(90.0, 0.0) },
    Site<Text> { label: "same pole", position: at(90.0, 77.0) },
    Site<Text> { label: "Taveuni", position: at(-16.8, 180.0) },
    Site<Text> { label: "pole", position: Direction.from_vector(0.0, 1e-13, 1.0) },
    Site<Text> { label: "Taveuni again", position: at(-16.8, -180.0) },
  ])

  expect regions.cell_of_site == [0, 0, 1, 0, 1]
  expect regions.cells.map(cell => cell.labels.join("+"))
    == ["pole+same pole+pole", "Taveuni+Taveuni again"]
}

test "every site is in one cell, at the cell's position" (layout: Layout, seed: u32) {
  var rng = random.new(seed)
  positions = layout.positions(30, edit rng)
  regions = divide_among(positions)
  expect regions.cells.sum(cell => cell.labels.size) == 30
  for site, number in regions.cell_of_site {
    expect regions.cells[number].labels.has(site)
    expect regions.cells[number].position.distance_to(positions[site]) <= 1e-12
    for other in 0..site {
      if positions[other] == positions[site] { expect regions.cell_of_site[other] == number }
    }
  }
}
