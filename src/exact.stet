// Geometry in whole numbers, for the questions that rounding could get wrong.

import big { Integer }
import vectors { Vec3, vec3 }

pub data Vector { x: Integer, y: Integer, z: Integer }

// A Vector as plain numbers, for claims.
pub spec data VectorValue { x: Int, y: Int, z: Int }

pub spec fn Vector.value(self) -> VectorValue {
  VectorValue { x: @x.value(), y: @y.value(), z: @z.value() }
}

pub spec fn VectorValue.dot(self, other: VectorValue) -> Int {
  @x * other.x + @y * other.y + @z * other.z
}

pub spec fn VectorValue.cross(self, other: VectorValue) -> VectorValue {
  VectorValue {
    x: @y * other.z - @z * other.y,
    y: @z * other.x - @x * other.z,
    z: @x * other.y - @y * other.x,
  }
}

pub fn Vector.plus(self, other: Vector) -> Vector {
  Vector { x: @x.add(other.x), y: @y.add(other.y), z: @z.add(other.z) }
}

pub fn Vector.minus(self, other: Vector) -> Vector {
  Vector { x: @x.sub(other.x), y: @y.sub(other.y), z: @z.sub(other.z) }
}

pub fn Vector.scale(self, factor: Integer) -> Vector {
  Vector { x: @x.mul(factor), y: @y.mul(factor), z: @z.mul(factor) }
}

pub fn Vector.dot(self, other: Vector) -> Integer {
  @x.mul(other.x).add(@y.mul(other.y)).add(@z.mul(other.z))
}

// Returns the sign of the dot product.
pub fn Vector.sign_along(self, other: Vector) -> Int {
  spec product = @value().dot(other.value())

  claim result == if product > 0 { 1 } else if product < 0 { -1 } else { 0 }

  @dot(other).sign()
}

pub fn Vector.cross(self, other: Vector) -> Vector {
  claim result.value() == @value().cross(other.value())

  Vector {
    x: @y.mul(other.z).sub(@z.mul(other.y)),
    y: @z.mul(other.x).sub(@x.mul(other.z)),
    z: @x.mul(other.y).sub(@y.mul(other.x)),
  }
}

// Returns floats that point the same way.
pub fn Vector.rounded(self) -> Vec3<F64> {
  bits = max(@x.magnitude.bit_length(), max(@y.magnitude.bit_length(), @z.magnitude.bit_length()))
  extra_bits = max(bits - 62, 0)
  vec3(leading(@x, extra_bits), leading(@y, extra_bits), leading(@z, extra_bits))
}

fn leading(number: Integer, extra_bits: Size) -> F64 {
  F64(number.shr(extra_bits).to_int() else panic("at most 62 bits are left"))
}

// The unit vector `vector / length`.
pub data Place { vector: Vector, length: Integer }

// A Place as plain numbers, for claims.
pub spec data PlaceValue { x: Int, y: Int, z: Int, length: Int }

pub spec fn Place.value(self) -> PlaceValue {
  PlaceValue {
    x: @vector.x.value(),
    y: @vector.y.value(),
    z: @vector.z.value(),
    length: @length.value(),
  }
}

pub spec fn PlaceValue.vector(self) -> VectorValue { VectorValue { x: @x, y: @y, z: @z } }

pub spec fn PlaceValue.chord_to(self, other: PlaceValue) -> VectorValue {
  VectorValue {
    x: other.x * @length - @x * other.length,
    y: other.y * @length - @y * other.length,
    z: other.z * @length - @z * other.length,
  }
}

pub spec fn PlaceValue.is_on_sphere(self) -> Bool {
  @length > 0 and @x * @x + @y * @y + @z * @z == @length * @length
}

// Returns the cosine of the distance between two places, times both their lengths.
pub spec fn PlaceValue.dot(self, other: PlaceValue) -> Int {
  @x * other.x + @y * other.y + @z * other.z
}

// The nearer of two places has the greater cosine.
pub spec fn PlaceValue.is_nearer_to(self, site: PlaceValue, rival: PlaceValue) -> Bool {
  @dot(site) * rival.length > @dot(rival) * site.length
}

// Returns 1 if this place is nearer to `site`, -1 if it's nearer to `rival`, and 0 for a tie.
pub fn Place.compare_nearness(self, site: Place, rival: Place) -> Int {
  claim (result > 0) == @value().is_nearer_to(site.value(), rival.value())
  claim (result < 0) == @value().is_nearer_to(rival.value(), site.value())

  @vector.dot(site.vector).mul(rival.length).compare(@vector.dot(rival.vector).mul(site.length))
}

// Returns the straight line from this place to the other, scaled by both their lengths.
pub fn Place.chord_to(self, other: Place) -> Vector {
  claim result.value() == @value().chord_to(other.value())

  other.vector.scale(@length).minus(@vector.scale(other.length))
}

// Returns a vector that points to the side from which a, b and c run counterclockwise.
pub fn normal(a: Place, b: Place, c: Place) -> Vector { a.chord_to(b).cross(a.chord_to(c)) }
