// How much the geometry allows for rounding.

// Lengths up to this many radians are put down to rounding. It's a few times a corner's error, and
// a hundredth of the least distance between cells' positions, so no cell can vanish.
pub const negligible_length = 1e-14
