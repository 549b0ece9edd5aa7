import globe { Direction }
import random
import vectors { vec3 }
import ./helpers/examples { octahedron }
import ./helpers/layouts { Layout }
import ./helpers/places { at, divide_among, ring, toward }

test "one cell has no neighbors, and two have each other" {
  expect divide_among([at(1.0, 2.0)]).cells[0].neighbors.is_empty()
  expect divide_among([at(1.0, 2.0), at(3.0, 4.0)]).cells.map(cell => cell.neighbors) == [[1], [0]]
}

test "each of the six axes neighbors all but its opposite" {
  regions = divide_among(octahedron())
  expect regions.cells[0].neighbors == [1, 2, 3, 4]
  expect regions.cells[1].neighbors == [0, 2, 4, 5]
}

test "a site on a circle neighbors just the two beside it" {
  latitude = each(0.0, 45.0, 89.9999)
  regions = divide_among(ring(latitude, 100, span: 70.0))
  for number, cell in regions.cells {
    expect cell.neighbors == [(number + 1) % 100, (number + 99) % 100].sorted()
  }
}

test "a grid's cells don't neighbor those that they touch at a corner" {
  step = each(10.0, 0.1, 1e-8)
  regions = divide_among(List.filled_by(25, index => {
    at(41.3 + F64(index / 5) * step, 180.0 + F64(index % 5 - 2) * step)
  }))

  for number in [6, 7, 8, 11, 12, 13, 16, 17, 18] {
    expect regions.cells[number].neighbors == [number - 5, number - 1, number + 1, number + 5]
  }
}

test "a dodecahedron's vertices have three neighbors, though their coordinates are rounded" {
  golden = (1.0 + 5.0.sqrt()) / 2.0
  vertices = [(1.0, 1.0), (1.0, -1.0), (-1.0, 1.0), (-1.0, -1.0)].flat_map(((a, b)) => [
    toward(vec3(a, b, 1.0)),
    toward(vec3(a, b, -1.0)),
    toward(vec3(0.0, a / golden, b * golden)),
    toward(vec3(a / golden, b * golden, 0.0)),
    toward(vec3(b * golden, 0.0, a / golden)),
  ])

  regions = divide_among(vertices)
  expect regions.cells.size == 20
  expect regions.cells.all(cell => cell.neighbors.size == 3)
}

// Four sites on the equator meet at the poles. Lifting two opposite ones gives them a border at the
// north pole, and the others one at the south pole, each twice as long as the lift.
test "a border makes neighbors once it's longer than 1e-14" {
  length = each(0.0, 0.9e-14, 1.1e-14, 1e-9)
  lift = (length / 2.0).to_degrees()
  regions = divide_among([at(lift, 0.0), at(0.0, 90.0), at(lift, 180.0), at(0.0, -90.0)])
  expect regions.cells[0].neighbors.has(2) == (length > 1e-14)
  expect regions.cells[1].neighbors.has(3) == (length > 1e-14)
}

test "a cell's neighbors are the cells across its borders" (layout: Layout, seed: u32) {
  var rng = random.new(seed)
  regions = layout.regions(edit rng)
  for number, cell in regions.cells {
    expect cell.neighbors == regions.borders(number).map(border => border.neighbor).sorted()
    expect cell.neighbors.all(other => regions.cells[other].neighbors.has(number))
  }
}

// This is Euler's formula, which a pair too few or too many would break.
test "cells and corners outnumber the pairs of neighbors by two" (layout: Layout, seed: u32) {
  var rng = random.new(seed)
  cells = layout.regions(edit rng).cells
  if cells.size < 3 { return }

  var corners = List<Direction>()
  for cell in cells {
    for corner in cell.corners { _ = corners.push_unique(corner) }
  }

  expect cells.size + corners.size == cells.sum(cell => cell.neighbors.size) / 2 + 2
}
