// How far a great circle passes from a site. A place on the circle is known by its turn, which is
// the angle to it from the circle's nearest point to the site.

// The sine and cosine of the least distance, which is from 0 to pi / 2. Each keeps its own
// precision when it's tiny.
pub data Offset { sin: F64, cos: F64 }

// Returns the distance from the site to a place on the circle.
pub fn Offset.distance_at(self, turn: F64) -> F64 {
  @sin.hypot(@cos * turn.sin()).atan2(@cos * turn.cos())
}

// Returns the angle at the site from the circle's nearest point to a place on it.
pub fn Offset.angle_to(self, turn: F64) -> F64 { turn.sin().atan2(@sin * turn.cos()) }

// Returns the area of the right triangle whose vertices are the site, the circle's nearest point
// and a place on it. It has the turn's sign.
pub fn Offset.area_to(self, turn: F64) -> F64 {
  2.0 * (@sin / (1.0 + @cos) * (turn / 2.0).tan()).atan()
}
