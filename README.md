# globe
Divides a sphere into the regions nearest each of your sites (a spherical Voronoi diagram). It gives each cell's corners, borders, area and neighbors, says which cell a place is in, and lists the cells that a journey crosses. If your sites have a range, or [each has its own](#a-reach-for-each-cell), it says [what's within reach](#a-reach) and what's left out. The poles and the date line need no care.

Add it to a program with `stet add PATH/TO/THIS/FOLDER local/globe`, and then:

```stet
import local/globe { Direction, Site }

fn main() {
  london = Direction.from_degrees(51.47, -0.45)
  tokyo = Direction.from_degrees(35.55, 139.78)
  regions = globe.divide([
    Site<Text> { label: "London", position: london },
    Site<Text> { label: "Tokyo", position: tokyo },
    Site<Text> { label: "North Pole", position: Direction.from_vector(0.0, 0.0, 1.0) },
  ])

  cell = regions.cells[regions.owner(Direction.from_degrees(48.86, 2.35))]
  Console.print("Paris is in the cell of {cell.labels[0]}, which has {cell.neighbors.size} neighbors")

  // This prints London, North Pole and Tokyo.
  for leg in regions.journey([london, tokyo]) { Console.print(regions.cells[leg.cell].labels[0]) }
}
```

demo/main.stet is a longer example. Build it with `stet build demo/main.stet -o tmp/demo`, and run `tmp/demo`.

## Calls
Latitudes and longitudes are in degrees. Lengths are in radians and areas in steradians, so multiply them by your sphere's radius and by its square. A cell is known by its number, which is its index in `regions.cells`.

| Call | What it gives |
|-|-|
| `Direction.from_degrees(latitude, longitude)`, `Direction.from_vector(x, y, z)` | A place, with `latitude()`, `longitude()`, `vector()` and `distance_to(other)`. It fails for a number that isn't finite, a latitude beyond ±90 or a zero vector. |
| `divide(sites)` | The regions. Labels can be of any type that can be copied and holds no borrow, so Text and not Str. It fails only if there are no sites. |
| `regions.cells` | Each cell's `position`, `labels`, `corners`, `neighbors` and `area`, in the order of the sites. |
| `regions.cell_of_site` | Each site's cell number. A site joins the earliest cell whose position is within 1e-12 radians, so this can differ from the site's index. |
| `regions.borders(cell)` | Its arcs, counterclockwise, each with a `neighbor`, `start`, `end`, `axis` and `length`. To draw one, sample `point_at(fraction)`. |
| `regions.owner(place)` | The cell whose position is nearest. A place that's exactly on a border, [once it and the sites are rounded](#ties), goes to the lowest number. |
| `regions.journey(waypoints)` | A leg for each cell crossed, with its `cell`, `entry`, `exit`, `entry_distance`, `exit_distance` and `length()`. It takes the shortest way between waypoints, and fails if two in a row are opposite. |

One site owns the whole sphere. Two have a half each, with no corners, and a whole circle as their border. Sites on one circle have cells like the segments of an orange, with two corners each. If rounding moves them off their circle, they can have [more](#ties).

## A reach
A `Reach` is one distance, the same for every cell. A place is covered if `distance_to` puts it no farther than that from its owner's position. Pass a reach to regions that are already divided, and try as many as you like:

```stet
reach = globe.Reach.from_radians(2000.0 / 6371.0)  // 2,000 km on Earth
if regions.server(Direction.from_degrees(-90.0, 0.0), reach) is none {
  Console.print("Nobody serves the South Pole")
}
```

| Call | What it gives |
|-|-|
| `Reach.from_radians(distance)` | A reach, with `radians` and `covers(position, place)`. It fails for a distance that's negative or isn't finite. Zero is allowed, and π or more covers everything. |
| `regions.server(place, reach)` | The place's owner if it's covered, or else none. |
| `regions.areas_within(reach)` | The area that's `covered` in each cell, and the total that's `uncovered`. A wholly covered cell has just its own `area`. |
| `regions.outline_within(cell, reach)` | The edge of the cell's covered part, as a closed chain of arcs with that part on its left. Each is a `:border(border)`, which is a covered stretch of one border, or a `:rim(rim)`, which is a stretch of the circle at the reach's distance. An arc has `start()`, `end()`, `length()` and `point_at(fraction)`. A wholly covered cell has just its borders, and a reach of zero gives no arcs. |
| `regions.neighbors_within(reach)` | A list for each cell, of the cells that its outline shares a border with, in ascending order. Touching at a point doesn't count. |
| `regions.journey_within(waypoints, reach)` | The legs of `journey`, split where it goes out of reach or comes back. Each also has `is_covered`, and an uncovered one still names the nearest cell. Only touching a rim makes no leg, but each waypoint has its own mark, if need be by a leg of no length. |
| `regions.worst_served()` | The `place` that's farthest from its `owner`, and that `distance`, which is the least reach that covers everything. It takes no reach. Of several places that tie, it always gives the same one. |

An outline is the edge of the covered part, and doesn't say who serves the places on that edge. A place right on a border is served just when its owner reaches it, and [rounding may decide](#ties) who that owner is.

Off the borders, what an outline encloses and a journey's marks agree with `server`, except within about 5e-14 radians of the rim. Likewise, the worst-served place's distance leaves no rim and no uncovered area, but another place can measure up to 3e-14 farther from its owner.

## A reach for each cell
To give each cell its own reach, pass `regions.reaches` one distance for each cell, in the order of `regions.cells`. Coincident sites have one cell, and so one distance. Every call that takes a `Reach` also takes the `Reaches` that this returns:

```stet
reaches = regions.reaches([2500.0, 2500.0, 1000.0].map(km => km / 6371.0))
areas = regions.areas_within(reaches)
```

It fails with `:wrong_count` unless there's exactly one distance for each cell, and otherwise with `:negative(cell)` or `:not_finite(cell)` for the first bad one. Zero is allowed, and π or more covers the whole cell. It goes through every distance, so keep its answer. Reaches go by cell number, so any regions with just as many cells accept them, and any others panic.

To take either kind in a function of your own, import `CellReach`. You can't add a third kind.

```stet
import local/globe { CellReach, Regions }

fn uncovered(regions: Regions<Text>, reach: any CellReach) -> F64 {
  regions.areas_within(reach).uncovered
}
```

Cells don't move. A place is served by its owner or by nobody, however far the cell next door reaches. So where two cells' reaches differ:
- Each one's outline has as much of their border as it reaches itself. A place on that border goes by its owner's reach, so an outline can have a border on which nobody is served. With sites at (10, 0) and (-10, 0), and reaches of 5° and 30°, cell 1's outline has 57° of the equator, which cell 0 owns and doesn't reach.
- They're neighbors within reach only if both outlines have some of that border, which keeps the lists mutual. So an outline may name a cell that isn't one.
- A journey's mark can change right where it crosses that border.

Changing one cell's reach changes no other cell's covered area or outline, and the same distance for every cell gives exactly the answers of one reach.

## Precision and speed
Each place is rounded once, by about 1e-15 radians at most, to a point that's exactly on the sphere. From there, the hull, owners and the order of crossings are decided exactly, so sites can be millimeters apart on Earth. Corners are good to about 1e-14 radians. The areas add up to 4π within 1e-12, plus 1e-15 for each cell. So do the covered areas with the uncovered one, and a longer reach never covers less by more than that. A reach of one arcsecond gives areas that are good to six digits, but a wholly covered cell keeps its own area, and no covered area exceeds that. Its own may have fewer digits if the cell is under about 1e-8 radians wide.

On one core, a million scattered sites took 7 seconds and 1 GB, and `owner` then took 7 microseconds. It's about as quick among sites along a curve. A million on one circle took 15 to 60 seconds to divide. `server` adds one distance to `owner`, and `areas_within` took under half as long as dividing, with one reach or with one for each cell. `neighbors_within` and `worst_served` also go through every cell, so keep their answers. test/large.stet and test/rings.stet time several layouts, and tests/effort.tests counts the work.

`owner` stays quick where many cells meet. The pole of a ring of 200,000 sites took under a microsecond. Where rounding had moved the place off the pole, or the sites off their circle, it took up to about 500. But it's slower near a cell that has thousands of neighbors, as one can when most sites are along a line. In a cell with 200,000, each place took up to 12 milliseconds.

A journey's time goes by the cells that it touches and by their neighbors, so one with few legs can still be slow. These are the slow kinds, with or without a reach, timed among 200,000 sites on a ring:

| A journey that | For example | Milliseconds |
|-|-|-|
| Leaves a cell with thousands of neighbors, or crosses one | From (80, 10) to (-80, 10), with the ring on latitude 30 and one more site at the North Pole | 120 to 180 |
| Has waypoints in such a cell, and doesn't leave it | The way back | 2 or 3, and up to about 12 for each waypoint there |
| Passes through a place where thousands of cells meet, or starts there. One that just misses it has a leg for each cell that it crosses | From (89, 90) to (89, 270), with the ring on the equator | 120 to 170 |

For a journey, a cell can be as slow if it only touches thousands of others at a corner, as when rounding moves its site off their circle.

## Ties
A tie is judged after places are rounded, so most places that are halfway on paper aren't ties. With sites at (0, 10) and (0, 30), the place (0, 20) goes to the one at longitude 30, whichever is listed first. If a place's distances from two sites differ by less than about 4e-15 radians, don't count on which of them gets it. It still has one owner, and always the same one.

Rounding does keep a tie on the equator or the prime meridian between sites that mirror each other across it, and at a pole among sites that were given the same latitude in degrees. Those go to the lowest number. Mirroring has to be exact: longitude 0.1 mirrors -0.1, but not 359.9.

Sites on one circle are a tie too, and rounding keeps it if they're given in degrees on one parallel or meridian. On any other circle, or as vectors, a ring of more than about 30 sites can get extra corners and neighbors where its cells meet. The extra borders grow as the sites get closer: about 1e-12 radians for sites a degree apart, 1e-4 for sites 1e-6 radians apart, and a whole radian for sites 1e-8 apart.

## What's proved
These hold for every call that returns, within three limits:
- Rules about regions are proved with Int labels.
- That a `Direction` is where its coordinates say, and that `distance_to` is accurate, are only tested. Distances here are what `distance_to` measures.
- A place's owner here is the cell that `owner` gives. That it's the nearest is only partly proved, as **Owners** says.

**Sites and cells**
- Every site is in exactly one cell, which holds its label and whose position is within 1e-12 radians of it.
- Every cell has a site, and is where the first of them is. Cells are in the order of those sites.
- Sites at the very same place share a cell.
- A site joins the earliest cell that's within 1e-12 radians of it. The proof assumes that places this close differ by at most 1.005e-12 in each of x, y and z, which is only tested.

**Neighbors**
- Neighbor lists are mutual and in order, and no cell is its own neighbor.
- Two cells are neighbors just when the lower-numbered one has a border with the other.
- That the borders are the right ones, that both cells list each border, and that no neighbor is listed twice, are only tested.

**Owners**
- `owner` gives a cell that exists.
- It gives the cell whose position is nearest after rounding, and the first of a tie. The search, its exact arithmetic and the answers that `divide` keeps for the poles of rings are proved, but they rely on two things that are only tested:
  - `divide` links the right sites (their convex hull), so that the search can always step to a nearer site, or to one that ties.
  - The quick comparison in floats is right whenever it doesn't leave the answer to exact arithmetic.

**Journeys**
- A journey starts at its first waypoint and ends at its last. When it has gone as far as a waypoint, it's in the cell that owns it.
- Each leg starts just where the one before it ended, and is in a different cell from that one. Every leg's cell exists.
- Distances start at 0, never run backwards, and end at the sum of the distances between the waypoints.
- Which cells it crosses between two waypoints, and where, is only tested.

**A reach, or one for each cell**
- `reaches` gives each cell the distance that was listed for it. Its answer fits just that many cells, and not more or fewer.
- `server` gives a place's owner if the place is within that cell's reach, and none otherwise.
- Changing one cell's reach changes no other cell's covered area or outline.
- The same distance for every cell gives exactly the covered areas and outlines of one reach. For the uncovered area, neighbors and journeys, that's only tested.
- Neighbors within reach are mutual and in order, and no cell is its own.
- Each arc of an outline ends just where the next one starts, and the last where the first does.
- That the covered areas, the arcs and the neighbors within reach are the right ones is only tested.
- A journey with a reach starts at its first waypoint and ends at its last. Each leg starts just where the one before it ended, and differs from it in cell or in mark. Distances start at 0, never run backwards, and end at the sum of the distances between the waypoints.
- When that journey has gone as far as a waypoint, it has that waypoint's owner and mark. Its marks between waypoints, and that it crosses the same cells at the same places as `journey`, are only tested.
- The worst-served place comes with its own owner, and its distance from that owner. That no place is farther is only tested.

**Inputs**
- Coordinates, reaches, lists of distances, lists of sites and journeys are refused just when the sections above say so. Waypoints count as opposite within 1e-12 radians.
- A failure for a bad distance names the first cell that has one.
- Each place is rounded to a point that's exactly on the sphere.

## What's checked at run time
Each of these is checked on every call, and panics if it fails.
- Every cell has at least two neighbors, unless there aren't that many other cells.
- The distance from a waypoint to the next isn't negative. The proof that distances never run backwards starts from that.
- A `Reaches` is passed to regions with just as many cells as it was made for. A test tries too many and too few on every call that takes a reach.
- A cell number and `point_at`'s fraction are in range, and a few internal assumptions hold.

## What's only tested
The rest of the geometry is tested and not proved, and so is that no call panics or runs forever. Most of the tests run on generated layouts that include clusters, grids, circles and repeats.
- **The hull** has no site inside any face's circle, and `owner` agrees with an exact search of every site, on borders and corners too.
- **The shortcuts in floats** are measured against whole numbers. Their error has to stay within a fifth of the margin that they allow for it.
- **Corners and borders** are where the nearest site changes, and fit Euler's formula. `point_at` moves evenly along a border.
- **Areas** match their borders and known shapes, and add up to the sphere.
- **A journey's legs** are on its route and in their cells.
- **Covered areas** match known shapes, what their outlines enclose, and the share of random places that are served. None is negative, they add up to the sphere with the uncovered area, and they grow with the reach. test/large.stet checks that they take no longer than dividing.
- **Outlines** are on their cell's borders or its rim, and within reach. A marked leg is covered just if the places along it are.
- **A reach for each cell** gives areas that add up to the sphere, and legs that are covered just if the places along them are. test/large.stet checks that its areas take no longer than dividing, and that `server` takes about as long as `owner`.
- **The work** that `owner` and `journey` do stays small among sites along curves, and so does `owner`'s at and around the poles of rings. A journey uses floats to rule out most of a cell's neighbors.
- **The figures above** for rounding and for a tie between two sites, and the 1e-14 radians up to which a border or a leg is left out.
