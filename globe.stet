// Divides a sphere into the regions nearest each of a list of sites.
//
// Lengths are in radians and areas in steradians, as on a sphere of radius 1.

pub module

import ./src/direction

// A place on the sphere. Make one with Direction.from_degrees or Direction.from_vector.
pub type Direction = direction.Direction
pub type DirectionError = direction.DirectionError
