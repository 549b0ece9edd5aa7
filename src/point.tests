import random { Rng }
import /tests/helpers/places { anywhere, at, random_vector }

test "a point is inside, on or outside a parallel, by however little" {
  (a, b, c) = (Point(at(30.0, 0.0)), Point(at(30.0, 100.0)), Point(at(30.0, 217.3)))
  expect Point(at(30.00000000000001, 55.5)).side_of_circle(a, b, c) == :inside
  expect Point(at(30.0, 55.5)).side_of_circle(a, b, c) == :on
  expect Point(at(29.99999999999999, 55.5)).side_of_circle(a, b, c) == :outside
  expect Point(at(90.0, 0.0)).side_of_circle(a, c, b) == :outside
  expect circle_center(a, b, c).latitude().is_near(90.0, 1e-13)
}

test "the corners of a box of latitudes and longitudes lie on one circle" {
  (south, west, size) = (each(-71.3, 0.0, 44.9), each(44.99, 179.5), each(1e-9, 0.1, 33.0))
  (north, east) = (south + size, west + size)
  (a, b, c) = (Point(at(south, west)), Point(at(south, east)), Point(at(north, east)))
  expect Point(at(north, west)).side_of_circle(a, b, c) == :on
}

test "a meridian and its opposite lie on one circle" {
  east = each(0.0, 12.25, 45.0, 135.0)
  (a, b, c) = (Point(at(10.0, east)), Point(at(-63.0, east)), Point(at(5.0, east - 180.0)))
  expect Point(at(77.7, east + 180.0)).side_of_circle(a, b, c) == :on
}

test "a target is on a border, or off it by however little" {
  (north, south) = (Point(at(20.0, 7.0)), Point(at(-20.0, 7.0)))
  expect Target(at(1e-15, 50.0)).side_of_border(north, south) == :inside
  expect Target(at(0.0, 50.0)).side_of_border(north, south) == :on
  expect Target(at(-1e-15, 50.0)).side_of_border(north, south) == :outside
}

// The points are on a tilted circle but for rounding, so that floats alone would often be wrong.
test "the shortcuts in floats agree with whole numbers" (seed: u32) {
  var rng = random.new(seed)
  axis = anywhere(edit rng)
  across = axis.vector().unit_perpendicular() else panic("an axis has length 1")
  radius = 10.0.powi(-rng.below(11))
  arc = 6.0 * 10.0.powi(-rng.below(2))
  points = List.filled_by(4, index => {
    turn = arc * (F64(index) + 0.9 * rng.float()) / 4.0
    outward = across * turn.cos() + axis.vector().cross(across) * turn.sin()
    Point(direction.toward(axis.vector() + outward * radius))
  })

  [a, b, c, d] = points.map(point => point.direction.exact()) else panic("there are four")
  normal = exact.normal(a, b, c)
  expect points[3].side_of_circle(points[0], points[1], points[2])
    == side_from_sign(normal.dot(a.chord_to(d)).sign())

  expect Target(axis).side_of_border(points[0], points[1])
    == side_from_sign(axis.exact().vector.dot(b.chord_to(a)).sign())

  center = circle_center(points[0], points[1], points[2])
  expect center.distance_to(direction.toward(normal.rounded())) < 2e-15
}

// Returns points that are anything from a few radians to a hair's breadth apart. Near the first
// center, a direction is fine enough that even a chord's 104th bit matters.
fn points_at_any_scale(count: Size, edit rng: Rng) -> List<Point> {
  center = if rng.chance(0.25) { vec3(1.0, 0.0, 0.0) } else { random_vector(edit rng) }
  spread = 10.0.powi(1 - rng.below(if rng.chance(0.5) { 2 } else { 20 }))
  List.filled_by(count, _ => {
    scale = if rng.chance(0.2) { 10.0.powi(-rng.below(19)) } else { spread }
    Point(direction.toward(center + random_vector(edit rng) * scale))
  })
}

// The true value is `numerator` over the product of `lengths`.
fn expect_within_a_fifth(estimate: Estimate, numerator: Integer, lengths: [Integer]) {
  var denominator = Integer.from_int(1)
  for length in lengths { denominator = denominator.mul(length) }
  truth = numerator.divide_to_float(denominator) else panic("a length isn't 0")
  expect (estimate.value - truth).abs() <= estimate.margin / 5.0
}

// A wrong sign takes a near tie and a bad rounding at once, which is rare. The error itself shows
// that the margin is too small long before that.
test "rounding moves a lead by at most a fifth of its margin" (seed: u32) {
  var rng = random.new(seed)
  for _ in 0..30 {
    [site, rival, near] = points_at_any_scale(3, edit rng) else panic("there are three")
    place = if rng.chance(0.5) { near.direction } else { anywhere(edit rng) }
    (from, to, target) = (rival.direction.exact(), site.direction.exact(), place.exact())
    expect_within_a_fifth(Target(place).lead(site, rival), target.vector.dot(from.chord_to(to)), [
      target.length,
      from.length,
      to.length,
    ])
  }
}

test "rounding moves a height by at most a fifth of its margin" (seed: u32) {
  var rng = random.new(seed)
  for _ in 0..30 {
    points = points_at_any_scale(4, edit rng)
    [a, b, c, d] = points.map(point => point.direction.exact()) else panic("there are four")
    expect_within_a_fifth(
      points[3].height_above(points[0], points[1], points[2]),
      exact.normal(a, b, c).dot(a.chord_to(d)),
      [a.length, b.length, a.length, c.length, a.length, d.length],
    )
  }
}

test "a place that's halfway but for rounding is on the side that whole numbers say" (seed: u32) {
  var rng = random.new(seed)
  for _ in 0..50 {
    [site, rival] = points_at_any_scale(2, edit rng) else panic("there are two")
    halfway = direction.toward(site.vector() + rival.vector())
    chord = rival.direction.exact().chord_to(site.direction.exact())
    expect Target(halfway).side_of_border(site, rival)
      == side_from_sign(halfway.exact().vector.dot(chord).sign())
  }
}

test "a circle's center keeps its precision, however thin the triangle" (seed: u32) {
  var rng = random.new(seed)
  for _ in 0..30 {
    (start, along) = (random_vector(edit rng), random_vector(edit rng) * 10.0.powi(-rng.below(9)))
    aside = random_vector(edit rng) * (along.length() * 10.0.pow(-3.0 * rng.float()))
    [a, b, c] = [start, start + along * 0.4 + aside, start + along].map(vector => {
      direction.toward(vector)
    }) else panic("there are three")

    truth = direction.toward(exact.normal(a.exact(), b.exact(), c.exact()).rounded())
    expect circle_center(Point(a), Point(b), Point(c)).distance_to(truth) < 2e-15
  }
}
