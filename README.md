# globe
This package divides a sphere into the regions nearest each of your sites, which is known as a spherical Voronoi diagram. Use it for worldwide service areas, sky catalogs or anything else that a flat map would distort. The poles and the date line need no special care.

Each site gets a *cell*, which is the part of the sphere that's nearer to it than to any other. You can ask for a cell's area, borders and neighbors, for the cell that *owns* a place, and for the cells that a journey crosses. If your sites can only serve so far, you can also ask [what's within their reach](#whats-within-reach).

## Dividing the sphere
Add the package to your program with `stet add PATH/TO/THIS/FOLDER local/globe`. This program divides Earth among three airports:

```stet
import local/globe { Direction, Site }

const earth_radius_km = 6371.0

fn main() {
  london = Direction.from_degrees(51.47, -0.45)
  tokyo = Direction.from_degrees(35.55, 139.78)
  regions = globe.divide([
    Site<Text> { label: "London", position: london },
    Site<Text> { label: "Tokyo", position: tokyo },
    Site<Text> { label: "Svalbard", position: Direction.from_degrees(78.25, 15.47) },
  ])

  paris = Direction.from_degrees(48.86, 2.35)
  cell = regions.cells[regions.owner(paris)]
  Console.print("Paris is nearest to {cell.labels[0]}, which has {cell.neighbors.size} neighbors.")

  for leg in regions.journey([london, tokyo]) {
    km = (leg.length() * earth_radius_km).to_fixed(0)
    Console.print("The flight is nearest to {regions.cells[leg.cell].labels[0]} for {km} km.")
  }
}
```

It prints:

```text
Paris is nearest to London, which has 2 neighbors.
The flight is nearest to London for 1667 km.
The flight is nearest to Svalbard for 4433 km.
The flight is nearest to Tokyo for 3492 km.
```

Latitudes and longitudes are in degrees. Lengths are in radians and areas in steradians, so multiply them by your sphere's radius and by its square. A cell is known by its number, which is its index in `regions.cells`.

| Call | What it does |
|-|-|
| `Direction.from_degrees(latitude, longitude)`, `Direction.from_vector(x, y, z)` | These make a place, which has `latitude()`, `longitude()`, `vector()` and `distance_to(other)`. They fail for a number that isn't finite, a latitude beyond ±90° or a zero vector. |
| `divide(sites)` | It makes the regions, and fails only if there are no sites. A label can be of any type that can be copied and holds no borrow, so use Text and not Str. |
| `regions.cells` | It has each cell's `position`, `labels`, `corners`, `neighbors` and `area`. Neighbors share a border, and not just a corner. |
| `regions.cell_of_site` | It has each site's cell number. A site joins the earliest cell whose position is within 1e-12 radians of it, so there can be fewer cells than sites. |
| `regions.borders(cell)` | It gives the cell's great-circle arcs, counterclockwise. Each has a `neighbor`, `start`, `end`, `axis` and `length`. To draw one, call its `point_at(fraction)` with fractions from 0 to 1. |
| `regions.owner(place)` | It gives the cell whose position is nearest. A [tie](#ties) goes to the lowest number. |
| `regions.journey(waypoints)` | It takes the shortest way from each waypoint to the next, and gives a leg for each cell that it crosses. A leg has a `cell`, `entry`, `exit`, `entry_distance`, `exit_distance` and `length()`. If two waypoints in a row are within 1e-12 radians of opposite, it fails and names the first such pair. |

One site owns the whole sphere. Two have a half each, with no corners, and a whole circle as their border. Sites on one circle have cells like the segments of an orange, with two corners each.

## What's within reach
A *reach* is how far a cell's position serves. A place is *covered* if it's no farther than that from its owner's position, and the circle at that distance is the cell's *rim*. A reach doesn't move any cell, so a place is served by its owner or by nobody, however far the cell next door reaches.

You can give all the cells one reach, or each its own, and try as many as you like without dividing again. Every call that takes a reach takes either kind. So does a function of your own whose parameter is `any CellReach`, but you can't add a third kind.

```stet
import local/globe { CellReach, Direction, Reach, Regions, Site }

fn report(regions: Regions<Text>, reach: any CellReach) {
  server = regions.server(Direction.from_degrees(0.0, 25.0), reach)
  name = server.map(cell => regions.cells[cell].labels[0]) else "Nobody"
  uncovered = regions.areas_within(reach).uncovered.to_fixed(2)
  Console.print("{name} serves (0, 25), and {uncovered} steradians are uncovered.")
}

fn main() {
  regions = globe.divide([
    Site<Text> { label: "West", position: Direction.from_degrees(0.0, 0.0) },
    Site<Text> { label: "East", position: Direction.from_degrees(0.0, 90.0) },
  ])

  report(regions, Reach.from_radians(30.0.to_radians()))
  report(regions, regions.reaches([20.0.to_radians(), 40.0.to_radians()]))
}
```

It prints:

```text
West serves (0, 25), and 10.88 steradians are uncovered.
Nobody serves (0, 25), and 10.72 steradians are uncovered.
```

| Call | What it does |
|-|-|
| `Reach.from_radians(distance)` | It makes one reach for all the cells, which has `radians` and `covers(position, place)`. It fails for a distance that's negative or isn't finite. Zero is allowed, and π radians or more covers everything. |
| `regions.reaches(distances)` | It makes a reach for each cell, from one such distance for each of `regions.cells`. It fails with `:wrong_count` for any other number of them, and otherwise with `:negative(cell)` or `:not_finite(cell)` for the first bad one. Reaches go by cell number, so any regions with just as many cells accept them. |
| `regions.server(place, reach)` | It gives the place's owner if the place is covered, and otherwise none. |
| `regions.areas_within(reach)` | It gives the area that's `covered` in each cell, and the total that's `uncovered`. |
| `regions.outline_within(cell, reach)` | It gives the edge of the cell's covered part, as a closed chain of arcs with that part on its left. An arc is a `:border(border)` or a `:rim(rim)`, and has `start()`, `end()`, `length()` and `point_at(fraction)`. A wholly covered cell has just its borders, and a reach of zero gives no arcs. |
| `regions.neighbors_within(reach)` | It lists each cell's neighbors within reach. Two cells count only if both of them reach a stretch of their border, and not just a point. |
| `regions.journey_within(waypoints, reach)` | It gives the legs of `journey`, split where it goes out of reach or comes back. Each also has the *mark* `is_covered`, and an uncovered leg still names the nearest cell. Only touching a rim makes no leg, but each waypoint has its own mark, if need be by a leg of no length. |
| `regions.worst_served()` | It gives the `place` that's farthest from its `owner`, and that `distance`, which is the least reach that covers everything. Of several places that tie, it always gives the same one. |

Where two cells' reaches differ, a journey's mark can change right at their border, and each cell's outline has as much of that border as it reaches itself. So an outline may name a cell that isn't a neighbor within reach, and may run where nobody is served. With sites at (10, 0) and (-10, 0), and reaches of 5° and 30°, cell 1's outline has 57° of the equator, which cell 0 owns and doesn't reach.

demo/main.stet is a longer example. Build it with `stet build demo/main.stet -o tmp/demo`, and run `tmp/demo`.

## What's proved, and what's only tested
What's proved holds for every call that returns, though the rules about regions are proved only with Int labels. In these rules, a distance is what `distance_to` measures, and a place's owner is what `owner` gives.

| Subject | What's proved | What's only tested |
|-|-|-|
| Inputs | Coordinates, distances, sites and waypoints are refused just when the tables above say so, and a bad distance's failure names the first cell that has one. Each place is rounded to a point that's exactly on the sphere. | A place is where its coordinates say, and `distance_to` is accurate. The pair of opposite waypoints that's named is the first. |
| Sites and cells | Every site is in exactly one cell, which holds its label and is within 1e-12 radians of it. Every cell has a site, and is where the first of them is. Cells are in the order of those sites. Sites at the very same place share a cell, and a site joins the earliest cell that's close enough. | Places that close differ by at most 1.005e-12 in each of x, y and z, which the proof about the earliest cell assumes. |
| Borders and areas | Nothing is proved about where borders run, or how large cells are. | Corners and borders are where the nearest site changes, and `point_at` moves evenly. Areas match their borders and known shapes, and add up to the sphere. |
| Neighbors | The lists are mutual and in ascending order, and no cell is its own neighbor. Two cells are neighbors just when the lower-numbered one has a border with the other. | Both cells list each border, and no neighbor is listed twice. |
| Owners | `owner` gives a cell that exists. It gives the nearest after rounding, and the first of a tie, if the two things to the right are true. | `divide` links the right sites, so that the search can always step to a nearer site or to one that ties. The quick comparison in floats is right whenever it doesn't leave the answer to exact arithmetic. |
| Journeys, with a reach or without | A journey runs from its first waypoint to its last. When it has gone as far as a waypoint, it has that waypoint's owner and mark. Each leg starts just where the one before it ended, and differs from it in cell or in mark. Distances start at 0, never run backwards, and end at the sum of the distances between the waypoints. Without a reach, every leg's cell exists. | Between waypoints, a leg is on the route and in its cell, and is covered just if the places along it are. A reach only splits the legs further. |
| Servers | `server` gives a place's owner if the place is within that cell's reach, and otherwise none. `reaches` gives each cell the distance that was listed for it, and its answer fits just that many cells. | With one reach, a place is served if any site is within reach of it, but for rounding. |
| Covered areas and outlines | Each arc of an outline ends just where the next one starts, and the last where the first does. A cell's covered area and outline are exactly what its own distance gives as the one reach, whatever the other cells' reaches are. | Outlines are within reach, and on their cell's borders or its rim. Covered areas match their outlines and known shapes, are never negative, grow with the reach, and add up to the sphere with the uncovered area. Giving every cell the same distance also gives the uncovered area, neighbors and journeys of one reach. |
| Neighbors within reach | The lists are mutual and in ascending order, and no cell is its own neighbor. | They have just the cells that reach a shared border. |
| The worst-served place | It comes with its own owner, and its distance from that owner. | No place is farther. |

It's also only tested that no call panics unexpectedly or runs forever. Most of the tests run on generated layouts, which include clusters, grids, circles and repeats.

These rules are checked on every call, which panics if one is broken:
- A cell number and `point_at`'s fraction are in range.
- Reaches for each cell are passed to regions with just as many cells as they were made for.
- Every cell has at least two neighbors, unless there aren't that many other cells.
- The distance from a waypoint to the next isn't negative, which the proof about a journey's distances starts from.
- A few internal assumptions hold.

## Rounding
The figures from here on are tested or measured, and aren't proved. NOTES.md has the rules for borders and legs that are too short to count.

Each place is rounded once, by about 1e-15 radians at most. From there, owners and the order of crossings are decided exactly, so sites can be millimeters apart on Earth. Corners are good to about 1e-14 radians.

The tolerance for areas is 1e-12 steradians, plus 1e-15 steradians for each cell. A total of areas is within that of 4π steradians, and a longer reach never covers less by more than that. A reach of one arcsecond gives areas that are good to six digits. But a wholly covered cell has just its own `area`, which no covered area exceeds, and that may have fewer digits if the cell is under about 1e-8 radians wide.

Off the borders, outlines and marks agree with `server`, except within about 5e-14 radians of the rim. The worst-served place's distance leaves no rim and no uncovered area, but another place can measure up to 3e-14 radians farther from its owner.

### Ties
A tie is judged after places are rounded, so most places that are halfway on paper aren't ties. With sites at (0, 10) and (0, 30), the place (0, 20) goes to the one at longitude 30°, whichever is listed first. If a place's distances from two sites differ by less than about 4e-15 radians, don't count on which of them gets it. It still has one owner, and always the same one.

Rounding does keep a tie at a pole, among sites that were given the same latitude in degrees. It also keeps one on the equator or the prime meridian, between sites that mirror each other across it exactly. Longitude 0.1° mirrors -0.1°, but not 359.9°.

Sites stay on one circle if they're given in degrees on one parallel or meridian. On any other circle, or as vectors, a ring of more than about 30 sites can get extra corners and neighbors where its cells meet. The extra borders grow as the sites get closer. They're about 1e-12 radians long for sites a degree apart, 1e-4 radians for sites 1e-6 radians apart, and a whole radian for sites 1e-8 radians apart.

## Speed
On one core, dividing among a million scattered sites took 7 seconds and 1 GB, and among a million on one circle it took 15 to 60 seconds. `areas_within` took under half as long as dividing. It goes through every cell, as `reaches`, `neighbors_within` and `worst_served` do, so keep their answers.

`owner` took 7 microseconds among the scattered sites. It's about as quick among sites along a curve, and `server` only adds one distance to it. The pole of a ring of 200,000 sites took under a microsecond, or up to about 500 microseconds where rounding had moved the place off the pole or the sites off their circle. But `owner` is slower near a cell that has thousands of neighbors, as one can when most sites are along a line. In a cell with 200,000 neighbors, each place took up to 12 milliseconds.

A journey's time goes by the cells that it touches and by their neighbors, so one with few legs can still be slow, with a reach or without. These were timed among 200,000 sites on a ring:
- It's slow to leave or cross a cell that has thousands of neighbors, or that touches thousands of others at a corner. With the ring on latitude 30° and one more site at the North Pole, going from (80, 10) to (-80, 10) took 120 to 180 milliseconds. The way back took 2 or 3 milliseconds, though each waypoint in such a cell costs a call of `owner`.
- It's slow to start at or pass through a place where thousands of cells meet, and a journey that just misses it has a leg for each cell that it crosses. With the ring on the equator, going from (89, 90) to (89, 270) took 120 to 170 milliseconds.

test/large.stet and test/rings.stet time several layouts, and tests/effort.tests counts the work that lookups and journeys do.
