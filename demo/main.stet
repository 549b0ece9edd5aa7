// Gives each airport the part of Earth that's nearest to it, and follows a flight through them.
// Then it shows what's left out if each airport has a range.

import globe { Direction, Reach, Regions, Site }

const earth_radius_km = 6371.0
const range_km = 2000.0

fn airport(name: Str, latitude: F64, longitude: F64) -> Site<Text> {
  Site { label: name, position: Direction.from_degrees(latitude, longitude) }
}

fn name_of(regions: Regions<Text>, cell: Size) -> Text { regions.cells[cell].labels.join("/") }

fn km(radians: F64) -> Text { (radians * earth_radius_km).to_fixed(0) }

fn million_km2(steradians: F64) -> Text {
  (steradians * earth_radius_km * earth_radius_km / 1e6).to_fixed(0)
}

fn coordinates(place: Direction) -> Text {
  "{place.latitude().to_fixed(1)}, {place.longitude().to_fixed(1)}"
}

fn main() {
  airports = [
    airport("London", 51.47, -0.45),
    airport("Tokyo", 35.55, 139.78),
    airport("Svalbard", 78.25, 15.47),
    airport("Anchorage", 61.17, -150.0),
    airport("Santiago", -33.39, -70.79),
    airport("Nairobi", -1.32, 36.93),
    airport("Auckland", -37.01, 174.79),
  ]

  regions = globe.divide(airports)
  for number, cell in regions.cells {
    neighbors = cell.neighbors.map(other => name_of(regions, other)).join(", ")
    Console.print(
      "{name_of(regions, number)}: {million_km2(cell.area)} million km², next to {neighbors}"
    )
  }

  south_pole = Direction.from_degrees(-90.0, 0.0)
  Console.print("\nThe South Pole is nearest to {name_of(regions, regions.owner(south_pole))}.")

  Console.print("\nFrom London to Tokyo:")
  flight = [airports[0].position, airports[1].position]
  for leg in regions.journey(flight) {
    name = name_of(regions, leg.cell)
    Console.print("  {name} from {km(leg.entry_distance)} km, at {coordinates(leg.entry)}")
  }

  show_reach(regions, Reach.from_radians(range_km / earth_radius_km), flight)

  worst = regions.worst_served()
  Console.print("\nTo cover everything takes a reach of {km(worst.distance)} km.")
  Console.print("The worst-served place is at {coordinates(worst.place)}.")
}

fn show_reach(regions: Regions<Text>, reach: Reach, flight: [Direction]) {
  Console.print("\nWith a reach of {km(reach.radians)} km:")
  areas = regions.areas_within(reach)
  for cell, area in areas.covered {
    edge = regions.outline_within(cell, reach).map(arc => match arc {
      :border(border) => "{km(border.length)} km next to {name_of(regions, border.neighbor)}"
      :rim(rim) => "{km(rim.length)} km of rim"
    })

    Console.print("  {name_of(regions, cell)}: {million_km2(area)} million km², {edge.join(", ")}")
  }

  Console.print("  Uncovered: {million_km2(areas.uncovered)} million km²\n")
  for (name, latitude, longitude) in [("Paris", 48.86, 2.35), ("The South Pole", -90.0, 0.0)] {
    server = regions.server(Direction.from_degrees(latitude, longitude), reach)
    Console.print("{name} is served by {server.map(cell => name_of(regions, cell)) else "nobody"}.")
  }

  Console.print("\nOn the same flight:")
  for leg in regions.journey_within(flight, reach) {
    mark = if leg.is_covered { "within" } else { "out of" }
    Console.print("  {mark} reach of {name_of(regions, leg.cell)} up to {km(leg.exit_distance)} km")
  }
}
