import random
import vectors { vec3 }
import /tests/helpers/places { anywhere, at, random_vector }

test "places that differ only by rounding coincide" {
  groups = group([
    Direction.from_vector(1.0, 2.0, 3.0),
    at(10.0, -0.1),
    Direction.from_vector(0.1, 0.2, 0.3),
    at(10.0, 359.9),
    at(0.0, 45.0),
    Direction.from_vector(1.0, 1.0, 0.0),
  ])

  expect groups == Groups { leaders: [0, 1, 4], of_site: [0, 1, 0, 1, 2, 2] }
}

test "a chain of close sites doesn't stretch a group" {
  chain = List.filled_by(5, step => Direction.from_vector(1.0, F64(step) * 0.7e-12, 0.0))
  expect group(chain).of_site == [0, 0, 1, 1, 2]
}

test "the grid finds what a search of every leader does" (seed: u32) {
  var rng = random.new(seed)
  center = anywhere(edit rng).vector()
  positions = List.filled_by(100, _ => direction.toward(center + random_vector(edit rng) * 3e-12))

  var leaders = List<Direction>()
  for site, found in group(positions).of_site {
    expected = leaders.find_where(leader => leader.distance_to(positions[site]) <= 1e-12)
    expect found == (expected else leaders.size)
    if expected is none { leaders.push(positions[site]) }
  }
}

fn expect_surely_coincident(a: Direction, b: Direction) {
  tested claim is_surely_coincident(a, b) == (a.distance_to(b) <= 1e-12)
}

// The claims of `group` rely on this. A gap along one axis is the hardest case.
test "places that coincide are close on each axis" (seed: u32) {
  var rng = random.new(seed)
  turn = rng.float() * 7.0
  (cos, sin, gap) = (turn.cos(), turn.sin(), 1e-12 * (0.995 + 0.01 * rng.float()))
  for (center, step) in [
    (vec3(0.0, cos, sin), vec3(gap, 0.0, 0.0)),
    (vec3(cos, 0.0, sin), vec3(0.0, gap, 0.0)),
    (vec3(cos, sin, 0.0), vec3(0.0, 0.0, gap)),
  ] {
    expect_surely_coincident(direction.toward(center), direction.toward(center + step))
  }
}

test "sites that barely coincide are found across a cube's wall" {
  (wall, sign) = (cube_width / 2.0, each(1.0, -1.0))
  leader = Direction.from_vector(1.0, wall + sign * 0.002e-12, 0.0)
  expect group([leader, Direction.from_vector(1.0, wall - sign * 0.997e-12, 0.0)]).of_site == [0, 0]
  expect group([leader, Direction.from_vector(1.0, wall - sign * 0.999e-12, 0.0)]).of_site == [0, 1]
}
