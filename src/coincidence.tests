import random
import vectors { vec3 }

fn at(latitude: F64, longitude: F64) -> Direction { Direction.from_degrees(latitude, longitude) }

test "places that differ only by rounding coincide" {
  groups = group([
    Direction.from_vector(1.0, 2.0, 3.0),
    at(10.0, -0.1),
    Direction.from_vector(0.1, 0.2, 0.3),
    at(10.0, 359.9),
    at(0.0, 45.0),
    Direction.from_vector(1.0, 1.0, 0.0),
  ])

  expect groups == Groups { leaders: [0, 1, 4], of_site: [0, 1, 0, 1, 2, 2] }
}

test "a chain of close sites doesn't stretch a group" {
  chain = List.filled_by(5, step => Direction.from_vector(1.0, F64(step) * 0.7e-12, 0.0))
  expect group(chain).of_site == [0, 0, 1, 1, 2]
}

test "the grid finds what a search of every leader does" (seed: u32) {
  var rng = random.new(seed)
  center = direction.toward(vec3(rng.normal(), rng.normal(), rng.normal())).vector()
  positions = List.filled_by(100, _ => {
    direction.toward(center + vec3(rng.normal(), rng.normal(), rng.normal()) * 3e-12)
  })

  var leaders = List<Direction>()
  for site, found in group(positions).of_site {
    expected = leaders.find_where(leader => leader.distance_to(positions[site]) <= 1e-12)
    expect found == (expected else leaders.size)
    if expected is none { leaders.push(positions[site]) }
  }
}
