// A place on the sphere, kept as two angles whose sines and cosines are fractions.
//
// A rounded unit vector would lie a little off the sphere, and could hide a close neighbor inside
// the convex hull. These places lie exactly on it. Those on one parallel or meridian, and the four
// corners of a box of latitudes and longitudes, also lie exactly on one circle.

import big { Integer }
import vectors { Vec3, vec3 }
import ./angle { Angle }
import ./exact

// A place on the unit sphere. The x axis points to latitude 0 and longitude 0, the y axis to
// longitude 90° east, and the z axis to the north pole. It's within 1e-15 radians of what was
// given.
pub type Direction { north: Angle, east: Angle }

pub Direction is Equal

pub type DirectionError = not_finite | latitude_out_of_range | zero_vector

pub DirectionError is Shown {
  fn text(self) -> Text {
    match self {
      :not_finite => "a coordinate isn't a finite number"
      :latitude_out_of_range => "a latitude has to be from -90 to 90 degrees"
      :zero_vector => "the zero vector has no direction"
    }
  }
}

// North and east are positive. A longitude may be any number of turns.
pub fn Direction.from_degrees(latitude: F64, longitude: F64) -> Direction fails DirectionError {
  claim succeeds == (-90.0 <= latitude <= 90.0 and longitude.is_finite())

  if not latitude.is_finite() or not longitude.is_finite() { fail :not_finite }
  if latitude.abs() > 90.0 { fail :latitude_out_of_range }
  from_angles(Angle.from_degrees(latitude), Angle.from_degrees(longitude))
}

// The vector may have any length but zero.
pub fn Direction.from_vector(x: F64, y: F64, z: F64) -> Direction fails DirectionError {
  claim succeeds
    == (x.is_finite() and y.is_finite() and z.is_finite() and (x != 0.0 or y != 0.0 or z != 0.0))

  if not x.is_finite() or not y.is_finite() or not z.is_finite() { fail :not_finite }
  if x == 0.0 and y == 0.0 and z == 0.0 { fail :zero_vector }
  toward(vec3(x, y, z))
}

// Returns the direction of a vector that's known to be finite and not zero.
internal fn toward(vector: Vec3<F64>) -> Direction {
  // Scaling first keeps the squares from overflowing or vanishing.
  Vec3 { x, y, z } = vector / vector.max_abs_component()
  from_angles(Angle.toward((x * x + y * y).sqrt(), z), Angle.toward(x, y))
}

// Each pole has one longitude, so that equal places compare equal.
fn from_angles(north: Angle, east: Angle) -> Direction {
  Direction { north, east: if north.is_vertical() { angle.zero } else { east } }
}

// Returns degrees north, from -90 to 90.
pub fn Direction.latitude(self) -> F64 { @north.degrees() }

// Returns degrees east, from -180 to 180. It's 0 at a pole.
pub fn Direction.longitude(self) -> F64 { @east.degrees() }

// Returns the place that's exactly opposite.
internal fn Direction.opposite(self) -> Direction {
  from_angles(@north.negated(), @east.plus_half_turn())
}

// Returns a pole of the great circle that this place's meridian is half of.
internal fn Direction.meridian_pole(self) -> Direction {
  from_angles(angle.zero, @east.plus_quarter_turn())
}

// Whether the other place is on this one's meridian, or on the opposite one.
internal fn Direction.shares_meridian(self, other: Direction) -> Bool {
  other.east == @east or other.east == @east.plus_half_turn()
}

// Returns the unit vector.
pub fn Direction.vector(self) -> Vec3<F64> {
  claim result.x.abs() <= 1.001 and result.y.abs() <= 1.001 and result.z.abs() <= 1.001
  claim (result.dot(result) - 1.0).abs() <= 1e-14

  north = @north.rounded()
  east = @east.rounded()
  vec3(north.x * east.x, north.x * east.y, north.y)
}

internal fn Direction.exact(self) -> exact.Place {
  claim result.value() == @value() and result.value().is_on_sphere()

  north = @north.exact()
  east = @east.exact()
  exact.Place {
    vector: exact.Vector {
      x: product(north.x, east.x),
      y: product(north.x, east.y),
      z: product(north.y, east.radius),
    },
    length: product(north.radius, east.radius),
  }
}

// The exact point that a direction stands for.
internal spec fn Direction.value(self) -> exact.PlaceValue {
  opaque

  claim result.length > 0

  north = @north.exact()
  east = @east.exact()
  exact.PlaceValue {
    x: north.x * east.x,
    y: north.x * east.y,
    z: north.y * east.radius,
    length: north.radius * east.radius,
  }
}

// Whether this place is nearer to `site` than to `rival`, by however little.
pub spec fn Direction.is_nearer_to(self, site: Direction, rival: Direction) -> Bool {
  opaque

  @value().is_nearer_to(site.value(), rival.value())
}

// Sites can be ranked by how near they are to a place.
internal proof fn nearness_is_an_order(place: Direction, a: Direction, b: Direction, c: Direction) {
  about place.is_nearer_to(a, b), place.is_nearer_to(a, c)
  claim if place.is_nearer_to(a, c) { place.is_nearer_to(a, b) or place.is_nearer_to(b, c) }
}

internal proof fn nearness_is_one_way(place: Direction, a: Direction, b: Direction) {
  about place.is_nearer_to(a, b)
  claim not (place.is_nearer_to(a, b) and place.is_nearer_to(b, a))
}

fn product(a: i128, b: i128) -> Integer { Integer.from_i128(a).mul(Integer.from_i128(b)) }

// Returns the great-circle distance in radians, from 0 to pi.
pub fn Direction.distance_to(self, other: Direction) -> F64 {
  claim never panics

  angle_between(@vector(), other.vector())
}

internal proof fn no_distance_to_itself(place: Direction) {
  claim place.distance_to(place) == 0.0

  spec vector = place.vector()
  prove vector.cross(vector).length() == 0.0
  no_angle_without_rise(vector.cross(vector).length(), vector.dot(vector))
}

proof fn no_angle_without_rise(rise: F64, run: F64) {
  require rise == 0.0, 0.5 < run < 2.0
  claim rise.atan2(run) == 0.0

  prove 0.0.atan2(run) == 0.0
  prove (-0.0).atan2(run) == 0.0
  prove identical(rise, 0.0) or identical(rise, -0.0)
}

// Unlike an arc cosine, this stays accurate near 0 and pi.
internal fn angle_between(a: Vec3<F64>, b: Vec3<F64>) -> F64 { a.cross(b).length().atan2(a.dot(b)) }

pub Direction is Shown {
  fn text(self) -> Text {
    // Adding zero turns -0 into 0.
    "({@latitude().round_to(9) + 0.0}, {@longitude().round_to(9) + 0.0})"
  }
}
