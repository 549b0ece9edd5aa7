// The sites and the reaches that the worked examples share.

import globe { Direction, Reaches, Regions }
import ./distances { arcsecond, earth_radius_km }
import ./places { at, divide_among }

pub fn octahedron() -> List<Direction> {
  [at(90.0, 0.0), at(0.0, 0.0), at(0.0, 90.0), at(0.0, 180.0), at(0.0, -90.0), at(-90.0, 0.0)]
}

pub fn north_pole() -> Regions<Int> { divide_among([at(90.0, 0.0)]) }

pub fn pair() -> Regions<Int> { divide_among([at(0.0, 0.0), at(0.0, 90.0)]) }

// Its first two sites coincide, so it has the cells of `pair`.
pub fn pair_from_three() -> Regions<Int> {
  divide_among([at(0.0, 0.0), at(0.0, 0.0), at(0.0, 90.0)])
}

// The first two are an arcsecond apart, across the date line.
pub fn stars() -> Regions<Int> {
  divide_among([at(0.0, 180.0 - 0.5 / 3600.0), at(0.0, 0.5 / 3600.0 - 180.0), at(40.0, 0.0)])
}

pub fn star_reaches() -> Reaches { stars().reaches([arcsecond, 2.0 * arcsecond, 0.0]) }

// London, Tokyo, Svalbard, Anchorage, Santiago, Nairobi and Auckland.
pub fn airports() -> Regions<Int> {
  divide_among([
    at(51.47, -0.45),
    at(35.55, 139.78),
    at(78.25, 15.47),
    at(61.17, -150.0),
    at(-33.39, -70.79),
    at(-1.32, 36.93),
    at(-37.01, 174.79),
  ])
}

pub fn airport_reaches() -> Reaches {
  ranges = [2500.0, 2500.0, 1600.0, 1000.0, 1000.0, 1000.0, 1000.0]
  airports().reaches(ranges.map(range => range / earth_radius_km))
}
