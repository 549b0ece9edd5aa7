// How far a great circle passes from a site.
//
// A place on the circle is known by its spot, which is the tangent of half the angle to it from the
// circle's nearest point to the site. Spots are in the same order as those angles, and need far
// less trigonometry, which would make the covered areas slower than dividing.

import vectors { Vec2, vec2 }

// The spot of the circle's farthest point, as it's approached from below. From above, it's -far.
pub const far = 1e17

// Returns the spot that has this cosine and sine.
pub fn spot_toward(x: F64, y: F64) -> F64 {
  if x >= 0.0 { y / (1.0 + x) } else { min((1.0 - x) / y.abs(), far).copysign(y) }
}

// Returns the cosine and sine of a spot's angle, both times 1 + spot².
pub fn toward_spot(spot: F64) -> Vec2<F64> { vec2(1.0 - spot * spot, 2.0 * spot) }

// The sine and cosine of the least distance, which is from 0 to pi / 2. Each keeps its own
// precision when it's tiny.
pub data Offset { sin: F64, cos: F64 }

// Returns the distance from the site to a spot.
pub fn Offset.distance_at(self, spot: F64) -> F64 {
  Vec2 { x, y } = toward_spot(spot)
  (@sin * (1.0 + spot * spot)).hypot(@cos * y).atan2(@cos * x)
}

// Returns 1 less the cosine of that distance, without losing a small one.
pub fn Offset.drop_at(self, spot: F64) -> F64 {
  (@sin * @sin / (1.0 + @cos) + (1.0 + @cos) * spot * spot) / (1.0 + spot * spot)
}

// Returns the way from the site to a spot, with x toward spot 0.
pub fn Offset.bearing_at(self, spot: F64) -> Vec2<F64> {
  Vec2 { x, y } = toward_spot(spot)
  vec2(@sin * x, y)
}

// Returns the area between the site and the arc from one spot to another, by way of those between.
pub fn Offset.area_between(self, start: F64, end: F64) -> F64 {
  half_tangent = @sin / (1.0 + @cos)
  angle_between(half_tangent * start, half_tangent * end)
}

// Returns the angle from one spot to another, by way of those between.
pub fn angle_between(start: F64, end: F64) -> F64 { 2.0 * (end - start).atan2(1.0 + start * end) }
