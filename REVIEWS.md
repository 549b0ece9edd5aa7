# Reviews

## 2027-01-08, of 259cb38
It found no wrong answer and no panic, and one bug of speed.

### Bug: `owner` is very slow at the poles of a ring of sites
- **Input.** Divide among 200,000 sites on the equator, with site `i` at `from_degrees(0, 360 * i / 200000)`. Ask for the `owner` of every whole degree, from latitude -90 to 90 and longitude 0 to 359, as when drawing a map. That's 65,160 places.
- **The right answer.** It should take well under a second. SPEC.md names both the poles and sites on one circle, and README.md says that `owner` is about as quick among sites along a curve. The owner has allowed slow lookups in a cell with thousands of neighbors, but here every cell has two.
- **What it did.** It took 117 seconds, after dividing in 2. The 720 places at the poles took 160 ms each, and the other 64,440 took 0.14 s together. The owners at the poles were right.
- **Other sizes.** The poles took 12 s among 20,000 sites, and 1.1 s among 2,000. Among a million sites on latitude 30, one lookup of the North Pole took 0.85 s. Among 200,000 on longitude 20, (0, 110) took 114 ms, and (1, 110) took 0.03 ms.

### For the owner to decide
Both are deliberate, and README.md gives them.
- **An outline can have a border on which no place is served.** With sites at (10, 0) and (-10, 0), and reaches of 5° and 30°, cell 1's outline has 57° of the equator. But cell 0 owns the equator, so nobody serves (0, 0), and a journey from (0, -20) to (0, 20) is all uncovered. Listing the sites and reaches the other way round makes it all covered. On most other borders rounding decides. With the same reaches at (0, 10) and (0, 30), 80 of 101 places sampled along cell 1's border weren't served. The ticket excuses only rounding at the rim, and so does rule 7 of NOTES.md, though the ticket's case 2 asks for such an outline.
- **An outline can name a cell that isn't a neighbor within reach.** With sites at (0, 0) and (0, 90), and reaches of 50° and 20°, cell 0's outline has 49° of border with cell 1, and both lists are empty. That's the open question in NOTES.md.

### What was tried
- **Answers.** About 6,000 layouts of 1 to 9 sites, and 250 of 12 to 36, were compared with a separate brute-force model at 90 digits. They had grids, circles, lines, opposite sites, and clusters down to 1e-12 radians. It compared areas, borders, neighbors, waypoints' owners, journeys and the worst-served place. It then compared covered areas, outlines, neighbors and marks, with one reach and with one for each cell, many of them at a border's or a corner's distance or within 1e-16 to 1e-3 of it. The only differences were of about 1e-16 steradians, in slivers whose covered area is under 1e-10, at reaches far above an arcsecond.
- **Known answers.** 400 tilted, shuffled rings of 20 to 1,000 sites gave the right covered areas and outline lengths, including when the rim passes through the point where all the cells meet.
- **Odd numbers.** Vectors of 5e-324 and 1.7e308, a longitude of 1e300, and reaches of -0, 5e-324, π and 1.7e308 all worked.
- **Speed.** Twenty layouts of 200,000 sites, and nine of a million, included lines, spirals, crosses and fine grids. The areas always took under half as long as dividing, and `server` about as long as `owner`.
- **Older programs.** Ten ways of passing one reach, such as through a stored function or a narrower type, gave the same output before and after the last ticket.

## 2027-01-08, of c3d14cd
This second review looked where the first didn't, and found no new bug. The first one's bug is still there: one lookup of that ring's pole took 0.2 s.

### For the owner to decide
The answers were right in each of these.
- **A journey straight over the pole of a ring is slow, though it has two legs.** Among the 200,000 sites on the equator above, the 360 journeys from (89, `i`) to (89, `i` + 180) took 139 s. Finding the owners of all their waypoints took 4 ms, so a quicker `owner` won't help. It isn't counted as a bug, since each touches every cell at the pole, and a journey that just misses the pole takes as long and has 100,000 legs.
- **Leaving a cell with many neighbors takes about 35 times as long as README.md says.** With 200,000 sites evenly round latitude 30 and one at the North Pole, the two legs from (80, 10) to (-80, 10) took 310 to 400 ms, and the way back took 7 to 8. README.md gives up to 9 ms for each waypoint. The owner has allowed slow lookups in such a cell, so only the figure is off.
- **Another program can't name `CellReach`.** A comment in globe.stet says that a parameter that's `any CellReach` takes either kind of reach. But after `stet add`, importing it is refused, both from `local/globe` and from `local/globe/src/reach`. So a caller can pass either kind, but can't declare such a parameter, as test/large.stet does.
- **A `Reaches` is accepted by any regions with as many cells.** Make reaches of 20° and 40° for sites at (0, 0) and (0, 90), and then divide again with the sites in the other order. With the old reaches, (0, 25) goes from unserved to served, with no warning. README.md says that only the count is checked.

### What was tried
All of it ran in a separate project that added the package with `stet add`. README.md's three examples worked there.
- **Answers fed back in.** 310,000 layouts included HEALPix, Fibonacci and cubed-sphere grids, satellite orbits, and clusters at a pole, at the date line and at the coincidence tolerance. They were turned, jittered, rounded, thinned, or given their own corners, opposites or worst-served place as more sites. Waypoints were sites, corners and points of borders and rims. Nothing panicked, and sampled borders, outlines and legs agreed with a search of every site. Marks agreed with distances, and covered areas never fell or jumped as the reach grew.
- **Two ways to one answer.** In those layouts, a journey spent as long in each cell when it was reversed, marked legs joined into exactly the plain ones, and equal reaches gave the neighbors, journeys and uncovered area of one reach. Shuffling the sites of 400 grids changed no neighbor, and no area by more than 3e-16.
- **Ties.** In 20,000 journeys along the line between mirrored, shuffled sites, every leg longer than 1e-13 radians was in the cell that `owner` gave.
- **Size.** In sixteen layouts of about 200,000 sites, including a random walk, a tilted grid and nested clusters, dividing took under 10 s and the areas added up. A track of a million waypoints, with stops, took 6 s with a reach for each cell.
- **Odds and ends.** Two million places near multiples of 45° read back within 5e-16 radians. Labels that were records holding not-a-number, or none, worked, and so did asking one `Regions` from 1,000 tasks.
