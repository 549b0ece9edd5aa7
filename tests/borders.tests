import globe { Regions }
import math { pi, tau }
import random
import vectors { vec3 }
import ./helpers/checks { is_within }
import ./helpers/examples { octahedron, pair }
import ./helpers/layouts { Layout }
import ./helpers/panics { is_stopped }
import ./helpers/places { at, divide_among, on_circle, ring, toward }

fn expect_valid_borders(regions: Regions<Int>) {
  for number, cell in regions.cells {
    borders = regions.borders(number)
    if regions.cells.size > 2 {
      expect borders.size >= 2
      expect cell.corners == borders.map(border => border.start)
    }

    for index, border in borders {
      expect border.end == borders[(index + 1) % borders.size].start
      expect border.length > 0.0
      expect border.point_at(1.0 - 1e-16).distance_to(border.end) < 3e-14

      // The neighbor has the same arc, the other way round.
      [back] = regions.borders(border.neighbor).filter(other => other.neighbor == number)
        else panic("two cells share one border")

      expect back.start == border.end and back.end == border.start

      // All along it, both cells' sites are as near as any.
      for fraction in [0.0, 0.3, 0.5, 1.0] {
        place = border.point_at(fraction)
        expect is_within(regions, number, place, 3e-14)
        expect is_within(regions, border.neighbor, place, 3e-14)
      }

      expect border.axis.distance_to(cell.position) < pi / 2.0
    }
  }
}

test "a lone cell has no borders" {
  regions = divide_among([at(5.0, 5.0), at(5.0, 5.0)])
  expect regions.borders(0).is_empty() and regions.cells[0].corners.is_empty()
}

test "two cells are parted by a whole circle" {
  latitude = each(90.0, 30.0, 1e-10)
  regions = divide_among([at(latitude, 0.0), at(-latitude, 0.0)])
  expect_valid_borders(regions)
  [border] = regions.borders(0) else panic("there's one border")
  expect border.length == tau and border.axis == at(90.0, 0.0)
  expect regions.cells[0].corners.is_empty()
}

test "sites on one circle have cells like the segments of an orange" {
  latitude = each(0.0, 60.0, -89.999)
  count = each(3, 4, 36)
  regions = divide_among(ring(latitude, count, span: F64(count * 10)))
  expect_valid_borders(regions)
  for number, cell in regions.cells {
    [first, second] = cell.corners else panic("a segment has two corners")
    expect first.latitude().abs().is_near(90.0, 1e-12)
    expect second.latitude().is_near(-first.latitude(), 1e-12)
    expect regions.borders(number).all(border => border.length.is_near(pi, 1e-14))
  }
}

test "the six axes have a cube's faces as cells, running counterclockwise" {
  regions = divide_among(octahedron())
  expect_valid_borders(regions)
  corners = regions.cells[0].corners
  expect corners.size == 4
  for index, corner in corners {
    expect corner.latitude().is_near(35.264389682754654, 1e-13)
    turn = corners[(index + 1) % 4].longitude() - corner.longitude()
    expect turn.floor_mod(360.0).is_near(90.0, 1e-13)
  }
}

test "a fraction of a whole circle is that share of its longitudes, eastward for the north" {
  regions = divide_among([at(30.0, 0.0), at(-30.0, 0.0)])
  (north, south) = (regions.borders(0)[0], regions.borders(1)[0])
  fraction = each(0.1, 0.25, 0.5, 0.9)
  start = north.start.longitude()
  expect north.point_at(fraction).distance_to(at(0.0, start + 360.0 * fraction)) < 2e-15
  expect south.point_at(fraction).distance_to(at(0.0, start - 360.0 * fraction)) < 2e-15
}

test "a fraction of half a meridian is that share of its latitudes" {
  regions = divide_among([at(10.0, 0.0), at(10.0, 40.0), at(10.0, 200.0)])
  border = regions.borders(0).first_where(border => border.neighbor == 1)
    else panic("the first two are neighbors")

  fraction = each(0.1, 0.25, 0.5, 0.9)
  expect border.point_at(fraction).distance_to(at(180.0 * fraction - 90.0, 20.0)) < 2e-15
}

test "equal fractions of a border are equally long" (layout: Layout, seed: u32) {
  var rng = random.new(seed)
  regions = layout.regions(edit rng)
  for border in regions.borders(rng.below(regions.cells.size)) {
    expect border.point_at(0.0) == border.start and border.point_at(1.0) == border.end

    // Half a border at most, so that the shortest way between the two is along it.
    (from, share) = (rng.float() / 2.0, rng.float() / 2.0)
    distance = border.point_at(from).distance_to(border.point_at(from + share))
    expect distance.is_near(share * border.length, 4e-15)
    expect border.start.distance_to(border.point_at(from)).is_near(from * border.length, 4e-15)
  }
}

test "a cell or a fraction that's out of range stops the program" {
  (regions, border) = (pair(), pair().borders(0)[0])
  expect is_stopped(() => { _ = regions.borders(2) })
  expect is_stopped(() => { _ = border.point_at(1.5) })
}

test "corners that only rounding parts are one corner" {
  center = toward(vec3(0.3, -0.5, 0.8))
  regions = divide_among(List.filled_by(7, index => on_circle(center, 1.0, F64(index) * tau / 7.0)))
  expect regions.cells.all(cell => cell.corners.size == 2)
}

test "borders are closed, shared, and where the nearest site changes" (layout: Layout, seed: u32) {
  var rng = random.new(seed)
  expect_valid_borders(layout.regions(edit rng))
}
