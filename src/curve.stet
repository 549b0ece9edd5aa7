// Puts sites in order along a Z-order curve, which mostly keeps near ones together. Only speed
// depends on this order.

import random
import vectors { Vec3 }
import ./point { Point }

// The high and the low bits of a position along the curve.
type Position = (Int, Int)
type Stop { position: Position, site: Size }

// Returns the sites in rounds of growing size, each a random sample that's in the curve's order.
// The samples keep a hull's changes small whatever the layout, and the order keeps its walks short.
pub fn insertion_order(points: [Point]) -> List<Size> {
  var stops = List.filled_by(points.size, site => {
    Stop { position: position_of(points[site].vector()), site }
  })

  stops.sort_by(stop => stop.position)

  var rng = random.new(0), remaining = stops.map(stop => stop.site), rounds = List<List<Size>>()
  while not remaining.is_empty() {
    var round = List<Size>(), earlier = List<Size>()
    for site in remaining {
      if rng.below(4) == 0 { earlier.push(site) } else { round.push(site) }
    }

    rounds.push(round)
    remaining = earlier
  }

  rounds.reversed().join([])
}

// Coordinates are cut to 42 bits, which is about as fine as sites can be told apart.
fn position_of(vector: Vec3<F64>) -> Position {
  (x, y, z) = (fixed_point(vector.x), fixed_point(vector.y), fixed_point(vector.z))
  (interleave(x >> 21, y >> 21, z >> 21), interleave(x, y, z))
}

fn fixed_point(coordinate: F64) -> Int {
  ((coordinate + 2.0) * F64(1 << 40)).to_int() else panic("a unit vector's parts are at most 1")
}

// Interleaves the low 21 bits of each number.
fn interleave(x: Int, y: Int, z: Int) -> Int { (spread(x) << 2) | (spread(y) << 1) | spread(z) }

// Moves each of the low 21 bits to three times its position. The masks drop whatever else moves.
fn spread(number: Int) -> Int {
  var bits = number & 0x1f_ffff
  bits = (bits | (bits <<% 32)) & 0x001f_0000_0000_ffff
  bits = (bits | (bits <<% 16)) & 0x001f_0000_ff00_00ff
  bits = (bits | (bits <<% 8)) & 0x100f_00f0_0f00_f00f
  bits = (bits | (bits <<% 4)) & 0x10c3_0c30_c30c_30c3
  (bits | (bits <<% 2)) & 0x1249_2492_4924_9249
}

test "each bit moves to three times its position" {
  bit = each(0..21)
  expect spread(1 << bit) == 1 << (3 * bit)
  expect spread(-1) == 0x1249_2492_4924_9249
}
