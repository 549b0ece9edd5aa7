import random

fn at(latitude: F64, longitude: F64) -> Point { Point(Direction.from_degrees(latitude, longitude)) }

test "a point is inside, on or outside a parallel, by however little" {
  (a, b, c) = (at(30.0, 0.0), at(30.0, 100.0), at(30.0, 217.3))
  expect at(30.00000000000001, 55.5).side_of_circle(a, b, c) == :inside
  expect at(30.0, 55.5).side_of_circle(a, b, c) == :on
  expect at(29.99999999999999, 55.5).side_of_circle(a, b, c) == :outside
  expect at(90.0, 0.0).side_of_circle(a, c, b) == :outside
  expect circle_center(a, b, c).latitude().is_near(90.0, 1e-13)
}

test "the corners of a box of latitudes and longitudes lie on one circle" {
  (south, west, size) = (each(-71.3, 0.0, 44.9), each(44.99, 179.5), each(1e-9, 0.1, 33.0))
  (north, east) = (south + size, west + size)
  expect at(north, west).side_of_circle(at(south, west), at(south, east), at(north, east)) == :on
}

test "a meridian and its opposite lie on one circle" {
  east = each(0.0, 12.25, 45.0, 135.0)
  (a, b, c) = (at(10.0, east), at(-63.0, east), at(5.0, east - 180.0))
  expect at(77.7, east + 180.0).side_of_circle(a, b, c) == :on
}

test "a target is on a border, or off it by however little" {
  (north, south) = (at(20.0, 7.0), at(-20.0, 7.0))
  expect Target(Direction.from_degrees(1e-15, 50.0)).side_of_border(north, south) == :inside
  expect Target(Direction.from_degrees(0.0, 50.0)).side_of_border(north, south) == :on
  expect Target(Direction.from_degrees(-1e-15, 50.0)).side_of_border(north, south) == :outside
}

// The points are on a tilted circle but for rounding, so that floats alone would often be wrong.
test "the shortcuts in floats agree with whole numbers" (seed: u32) {
  var rng = random.new(seed)
  axis = direction.toward(vec3(rng.normal(), rng.normal(), rng.normal()))
  across = axis.vector().unit_perpendicular() else panic("an axis has length 1")
  radius = 10.0.powi(-rng.below(11))
  arc = 6.0 * 10.0.powi(-rng.below(2))
  points = List.filled_by(4, index => {
    turn = arc * (F64(index) + 0.9 * rng.float()) / 4.0
    outward = across * turn.cos() + axis.vector().cross(across) * turn.sin()
    Point(direction.toward(axis.vector() + outward * radius))
  })

  [a, b, c, d] = points.map(point => point.direction.exact()) else panic("there are four")
  normal = exact.normal(a, b, c)
  expect points[3].side_of_circle(points[0], points[1], points[2])
    == side_from_sign(normal.dot(a.chord_to(d)).sign())

  expect Target(axis).side_of_border(points[0], points[1])
    == side_from_sign(axis.exact().vector.dot(b.chord_to(a)).sign())

  center = circle_center(points[0], points[1], points[2])
  expect center.distance_to(direction.toward(normal.rounded())) < 2e-15
}
