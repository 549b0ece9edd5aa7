// The questions that the package asks about sites. Each is tried in floats, and is worked out in
// whole numbers when rounding could have changed the answer.

import big { Integer }
import vectors { Vec3, vec3 }
import ./direction { Direction }
import ./exact

// A site's position. Its unit vector is `high + low` to 104 bits, so that even a tiny chord between
// two sites comes out with a float's full precision.
pub type Point { pub readonly direction: Direction, high: Vec3<F64>, low: Vec3<F64> }

const half_bits = 52
const half_scale = F64(1 << half_bits)

// A float result is trusted if it exceeds this share of the size of its terms. Rounding can account
// for at most a fifth of that, which point.tests measures.
const rounding_margin = 1e-14

pub fn Point.new(direction: Direction) -> Point {
  exact.Place { vector, length } = direction.exact()
  (x, y, z) = (split(vector.x, length), split(vector.y, length), split(vector.z, length))
  Point { direction, high: vec3(x.0, y.0, z.0), low: vec3(x.1, y.1, z.1) }
}

// Returns the first 52 bits of a fraction, and the next 52.
fn split(numerator: Integer, denominator: Integer) -> (F64, F64) {
  division = numerator.shl(2 * half_bits).div_rem_floor(denominator) else panic("a length isn't 0")
  bits = division.quotient.to_i128() else panic("a unit vector's parts are at most 1")
  high = Int(bits.floor_div(1 << half_bits))
  low = Int(bits.floor_mod(1 << half_bits))
  (F64(high) / half_scale, F64(low) / half_scale / half_scale)
}

pub fn Point.vector(self) -> Vec3<F64> { @high + @low }

// Returns the straight line from this point to the other. Only the last addition rounds.
pub fn Point.chord_to(self, other: Point) -> Vec3<F64> { (other.high - @high) + (other.low - @low) }

// Returns the sum of the two unit vectors, which is precise even if they're nearly opposite.
pub fn Point.plus(self, other: Point) -> Vec3<F64> { (other.high + @high) + (other.low + @low) }

// Returns a bound on a chord's length, padded to allow for the bits beyond the 104th.
fn size_of(chord: Vec3<F64>) -> F64 { chord.x.abs() + chord.y.abs() + chord.z.abs() + 1e-15 }

pub type Side = inside | on | outside

fn side_from_sign(sign: Int) -> Side {
  if sign > 0 { :inside } else if sign < 0 { :outside } else { :on }
}

// A result in floats, whose sign can be trusted if it's more than `margin` from 0.
type Estimate { value: F64, margin: F64 }

// Returns none if it's too close to call.
fn Estimate.side(self) -> Side? {
  if @value > @margin { :inside } else if @value < -@margin { :outside } else { none }
}

// Says where this point is, relative to the circle that runs counterclockwise through a, b and c.
// Inside the circle is the same as above their face of a convex hull.
pub fn Point.side_of_circle(self, a: Point, b: Point, c: Point) -> Side {
  if @height_above(a, b, c).side() is some(side) { return side }

  base = a.direction.exact()
  normal = exact.normal(base, b.direction.exact(), c.direction.exact())
  side_from_sign(normal.dot(base.chord_to(@direction.exact())).sign())
}

// Whether this point is so near the circle through a, b and c that floats can't tell its side.
pub fn Point.is_near_circle(self, a: Point, b: Point, c: Point) -> Bool {
  @height_above(a, b, c).side() is none
}

// Returns this point's height above the triangle a, b, c, times twice the triangle's area.
fn Point.height_above(self, a: Point, b: Point, c: Point) -> Estimate {
  (to_a, to_b, to_c) = (@chord_to(a), @chord_to(b), @chord_to(c))
  Estimate {
    value: to_b.cross(to_a).dot(to_c),
    margin: rounding_margin * size_of(to_a) * size_of(to_b) * size_of(to_c),
  }
}

// A place whose nearest site is wanted.
pub type Target { pub readonly direction: Direction, pub readonly vector: Vec3<F64> }

pub fn Target.new(direction: Direction) -> Target {
  Target { direction, vector: direction.vector() }
}

// Says where the target is, relative to the half of the sphere that's nearer to `site` than to
// `rival`.
pub fn Target.side_of_border(self, site: Point, rival: Point) -> Side {
  claim if @is_shortcut_right(site, rival) { result == @true_side(site, rival) }

  if @lead(site, rival).side() is some(side) { return side }

  side_from_sign(
    @direction.exact().compare_nearness(site.direction.exact(), rival.direction.exact())
  )
}

pub spec fn Target.true_side(self, site: Point, rival: Point) -> Side {
  if @direction.is_nearer_to(site.direction, rival.direction) { return :inside }
  if @direction.is_nearer_to(rival.direction, site.direction) { :outside } else { :on }
}

// Whether floats either give the true side or leave it to whole numbers. That's only tested, since
// the prover can't relate floats to whole numbers this large.
pub spec fn Target.is_shortcut_right(self, site: Point, rival: Point) -> Bool {
  opaque

  if @lead(site, rival).side() is some(side) { side == @true_side(site, rival) } else { true }
}

// Returns the cosine of the distance to `site`, less that of the distance to `rival`.
fn Target.lead(self, site: Point, rival: Point) -> Estimate {
  chord = rival.chord_to(site)
  Estimate { value: @vector.dot(chord), margin: rounding_margin * size_of(chord) }
}

// Returns the center of the circle that runs counterclockwise through three different points.
pub fn circle_center(a: Point, b: Point, c: Point) -> Direction {
  (ab, bc, ca) = (a.chord_to(b), b.chord_to(c), c.chord_to(a))
  for (first, second) in [(ab, bc), (bc, ca), (ca, ab)] {
    // A cross product loses its precision as its two vectors become parallel.
    normal = first.cross(second)
    if normal.length() > 0.25 * first.length() * second.length() { return direction.toward(normal) }
  }

  normal = exact.normal(a.direction.exact(), b.direction.exact(), c.direction.exact())
  direction.toward(normal.rounded())
}
