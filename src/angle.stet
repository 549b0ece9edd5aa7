// Angles whose sines and cosines are fractions, so that they name points exactly on a circle.

import vectors { Vec2, vec2 }

// What stands for a tangent of 1.
const unit = 1 << 60

pub type Quarters = Int where 0 <= it <= 3
type HalfTangent = Int where -unit <= it <= unit

// Some quarter turns, plus a remainder of up to 45° either way, kept as the tangent of its half.
// An angle of 45° from an axis always counts from an even quarter, which keeps its mirror image
// and its opposite exact.
pub type Angle { quarters: Quarters, half_tangent: HalfTangent }

pub Angle is Equal

pub const zero = Angle { quarters: 0, half_tangent: 0 }

pub fn Angle.from_degrees(degrees: F64) -> Angle {
  require degrees.is_finite()

  // Whole turns and quarter turns come off without any rounding.
  within_turn = degrees.abs().floor_mod(360.0).copysign(degrees)
  quarters = (within_turn / 90.0).round_half_even()
  remainder = within_turn - 90.0 * quarters
  Angle {
    quarters: (quarters.to_int() else panic("a turn has four quarters")).floor_mod(4),
    half_tangent: to_half_tangent((remainder.to_radians() / 2.0).tan()),
  }
}

// Returns the angle from the x axis to (x, y), which is zero for the origin.
pub fn Angle.toward(x: F64, y: F64) -> Angle {
  if x == 0.0 and y == 0.0 { return zero }
  if x.abs() >= y.abs() {
    from_slope(if x > 0.0 { 0 } else { 2 }, y / x)
  } else {
    from_slope(if y > 0.0 { 1 } else { 3 }, -x / y)
  }
}

fn from_slope(quarters: Quarters, slope: F64) -> Angle {
  Angle { quarters, half_tangent: to_half_tangent(slope / (1.0 + (1.0 + slope * slope).sqrt())) }
}

fn to_half_tangent(tangent: F64) -> HalfTangent {
  (tangent * F64(unit)).round().to_int(-unit, unit) else panic("a remainder is at most 45°")
}

// Returns the angle in degrees, from -180 to 180.
pub fn Angle.degrees(self) -> F64 {
  remainder = (2.0 * @tangent().atan()).to_degrees()
  is_negative = @quarters == 3 or (@quarters == 2 and remainder > 0.0)
  90.0 * F64(if is_negative { @quarters - 4 } else { @quarters }) + remainder
}

pub fn Angle.negated(self) -> Angle {
  Angle { quarters: (4 - @quarters) % 4, half_tangent: -@half_tangent }
}

pub fn Angle.plus_quarter_turn(self) -> Angle { Angle { ..self, quarters: (@quarters + 1) % 4 } }

pub fn Angle.plus_half_turn(self) -> Angle { Angle { ..self, quarters: (@quarters + 2) % 4 } }

pub fn Angle.is_vertical(self) -> Bool { @quarters % 2 == 1 and @half_tangent == 0 }

// Returns the cosine and the sine, each within 5e-16.
pub fn Angle.rounded(self) -> Vec2<F64> {
  claim result.x.abs() <= 1.0001 and result.y.abs() <= 1.0001
  claim (result.x * result.x + result.y * result.y - 1.0).abs() <= 3e-15

  tangent = @tangent()
  radius = 1.0 + tangent * tangent
  cos = (1.0 - tangent * tangent) / radius
  sin = 2.0 * tangent / radius
  match @quarters {
    0 => vec2(cos, sin)
    1 => vec2(-sin, cos)
    2 => vec2(-cos, -sin)
    else => vec2(sin, -cos)
  }
}

// The cosine is x / radius, and the sine is y / radius.
pub data Fractions { x: i128, y: i128, radius: i128 }

pub fn Angle.exact(self) -> Fractions {
  claim result.radius > 0
  claim result.x * result.x + result.y * result.y == result.radius * result.radius

  rise = i128(@half_tangent)
  run = i128(unit)
  radius = run * run + rise * rise
  cos = run * run - rise * rise
  sin = 2 * run * rise
  match @quarters {
    0 => Fractions { x: cos, y: sin, radius }
    1 => Fractions { x: -sin, y: cos, radius }
    2 => Fractions { x: -cos, y: -sin, radius }
    else => Fractions { x: sin, y: -cos, radius }
  }
}

fn Angle.tangent(self) -> F64 { F64(@half_tangent) / F64(unit) }
