// Gives each airport the part of Earth that's nearest to it, and follows a flight through them.

import globe { Direction, Regions, Site }

const earth_radius_km = 6371.0

fn airport(name: Str, latitude: F64, longitude: F64) -> Site<Text> {
  Site { label: name, position: Direction.from_degrees(latitude, longitude) }
}

fn name_of(regions: Regions<Text>, cell: Size) -> Text { regions.cells[cell].labels.join("/") }

fn main() {
  airports = [
    airport("London", 51.47, -0.45),
    airport("Tokyo", 35.55, 139.78),
    airport("Svalbard", 78.25, 15.47),
    airport("Anchorage", 61.17, -150.0),
    airport("Santiago", -33.39, -70.79),
    airport("Nairobi", -1.32, 36.93),
    airport("Auckland", -37.01, 174.79),
  ]

  regions = globe.divide(airports)
  for number, cell in regions.cells {
    million_km2 = cell.area * earth_radius_km * earth_radius_km / 1e6
    neighbors = cell.neighbors.map(other => name_of(regions, other)).join(", ")
    Console.print(
      "{name_of(regions, number)}: {million_km2.to_fixed(0)} million km², next to {neighbors}"
    )
  }

  south_pole = Direction.from_degrees(-90.0, 0.0)
  Console.print("\nThe South Pole is nearest to {name_of(regions, regions.owner(south_pole))}.")

  Console.print("\nFrom London to Tokyo:")
  for leg in regions.journey([airports[0].position, airports[1].position]) {
    km = (leg.entry_distance * earth_radius_km).to_fixed(0)
    place = "{leg.entry.latitude().to_fixed(1)}, {leg.entry.longitude().to_fixed(1)}"
    Console.print("  {name_of(regions, leg.cell)} from {km} km, at {place}")
  }
}
