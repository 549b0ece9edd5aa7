import big { Integer }

fn vector(x: Int, y: Int, z: Int) -> Vector {
  Vector { x: Integer.from_int(x), y: Integer.from_int(y), z: Integer.from_int(z) }
}

test "the axes enclose their own octant and its surface, in either order" {
  (a, b, c) = (vector(2, 0, 0), vector(0, 3, 0), vector(0, 0, 4))
  (x, y, z) = (each(-1, 0, 5), each(-1, 0, 5), each(-1, 0, 5))
  expect encloses(each([a, b, c], [c, b, a]), [a, vector(x, y, z)])
    == (x >= 0 and y >= 0 and z >= 0 and x + y + z > 0)
}

test "edges in one plane enclose nothing" {
  expect not encloses(
    [vector(1, 0, 0), vector(1, 1, 0), vector(0, 1, 0)],
    [vector(1, 2, each(-1, 0, 1))],
  )
}
