// The places within some distance of a site. Its edge is the rim.

import math { pi }
import ./offset { Offset, far }

// These are the sine and cosine of its radius. `drop` is 1 less that cosine, and so is also the
// area of a sector of one radian.
pub type Cap { sin: F64, cos: F64, pub readonly drop: F64 }

// A radius of pi or more gives the whole sphere.
pub fn Cap.new(radius: F64) -> Cap {
  angle = min(radius, pi)
  Cap { sin: angle.sin(), cos: angle.cos(), drop: 2.0 * (angle / 2.0).sin().powi(2) }
}

// Returns the spot at which a great circle leaves the cap, having entered at minus that. It's 0 if
// the circle stays out, and `far` if it stays in.
pub fn Cap.exit(self, offset: Offset) -> F64 {
  // The sines of the radius less the offset, and plus it. Cosines would lose a small cap.
  (minus, plus) = (@sin * offset.cos - @cos * offset.sin, @sin * offset.cos + @cos * offset.sin)
  if minus <= 0.0 { return 0.0 }
  if plus <= 0.0 { return far }

  rise = (minus * plus).sqrt()
  if @cos >= 0.0 { rise / (offset.cos + @cos) } else { (offset.cos - @cos) / rise }
}
