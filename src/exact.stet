// Geometry in whole numbers, for the questions that rounding could get wrong.

import big { Integer }
import vectors { Vec3, vec3 }

pub data Vector { x: Integer, y: Integer, z: Integer }

pub fn Vector.plus(self, other: Vector) -> Vector {
  Vector { x: @x.add(other.x), y: @y.add(other.y), z: @z.add(other.z) }
}

pub fn Vector.minus(self, other: Vector) -> Vector {
  Vector { x: @x.sub(other.x), y: @y.sub(other.y), z: @z.sub(other.z) }
}

pub fn Vector.scale(self, factor: Integer) -> Vector {
  Vector { x: @x.mul(factor), y: @y.mul(factor), z: @z.mul(factor) }
}

pub fn Vector.dot(self, other: Vector) -> Integer {
  @x.mul(other.x).add(@y.mul(other.y)).add(@z.mul(other.z))
}

pub fn Vector.cross(self, other: Vector) -> Vector {
  Vector {
    x: @y.mul(other.z).sub(@z.mul(other.y)),
    y: @z.mul(other.x).sub(@x.mul(other.z)),
    z: @x.mul(other.y).sub(@y.mul(other.x)),
  }
}

// Returns floats that point the same way.
pub fn Vector.rounded(self) -> Vec3<F64> {
  bits = max(@x.magnitude.bit_length(), max(@y.magnitude.bit_length(), @z.magnitude.bit_length()))
  extra_bits = max(bits - 62, 0)
  vec3(leading(@x, extra_bits), leading(@y, extra_bits), leading(@z, extra_bits))
}

fn leading(number: Integer, extra_bits: Size) -> F64 {
  F64(number.shr(extra_bits).to_int() else panic("at most 62 bits are left"))
}

// The unit vector `vector / length`.
pub data Place { vector: Vector, length: Integer }

pub spec fn Place.is_on_sphere(self) -> Bool {
  x = @vector.x.value()
  y = @vector.y.value()
  z = @vector.z.value()
  @length.value() > 0 and x * x + y * y + z * z == @length.value() * @length.value()
}

// Returns the straight line from this place to the other, scaled by both their lengths.
pub fn Place.chord_to(self, other: Place) -> Vector {
  other.vector.scale(@length).minus(@vector.scale(other.length))
}

// Returns a vector that points to the side from which a, b and c run counterclockwise.
pub fn normal(a: Place, b: Place, c: Place) -> Vector { a.chord_to(b).cross(a.chord_to(c)) }
