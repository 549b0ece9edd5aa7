// The places within some distance of a site. Its edge is the rim.

import math { pi }
import ./offset { Offset }

// These are the sine and cosine of its radius.
pub type Cap { sin: F64, cos: F64 }

// A radius of pi or more gives the whole sphere.
pub fn Cap.new(radius: F64) -> Cap {
  angle = min(radius, pi)
  Cap { sin: angle.sin(), cos: angle.cos() }
}

// Returns the turn at which a great circle leaves the cap, having entered at minus that. It's 0 if
// the circle stays out, and pi if it stays in.
pub fn Cap.exit_turn(self, offset: Offset) -> F64 {
  // The sines of the radius less the offset, and plus it. An arc cosine would lose a small cap.
  (minus, plus) = (@sin * offset.cos - @cos * offset.sin, @sin * offset.cos + @cos * offset.sin)
  if minus <= 0.0 { return 0.0 }
  if plus <= 0.0 { return pi }
  (minus * plus).sqrt().atan2(@cos)
}
