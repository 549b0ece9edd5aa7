# Notes

## Open questions
- **Should sites that are on one circle but for rounding count as on it?** Today they don't, so 360 vectors round a tilted circle have up to a dozen neighbors each, and not two. The cells are right for the rounded sites. Treating them as on the circle would give two, but would move borders, by a long way if the sites are very close.
- **Should a place that's halfway but for rounding count as on the border?** Today it doesn't, so with sites at (0, 10) and (0, 30), the place (0, 20) goes to (0, 30) whichever is listed first. A tolerance would give it to the first listed, but then an owner wouldn't always be the nearest.
- **Do lookups have to be quick in a cell with many thousands of neighbors?** Today their time grows with the number of neighbors. A binary search round the cell would end that, at the cost of more exact geometry and a new proof of `owner`.

## Rules that must always hold
1. Every point has exactly one owner: the cell whose site is nearest, and on a border, the one that was listed first. That's judged after places are rounded.
2. If your cell is my neighbor, then mine is yours.
3. The cells' areas add up to the whole sphere.
4. Any sites at all give valid cells: one site, two, a ring, a grid, a tight cluster, or sites at the poles.
5. Every site is in exactly one cell, and coincident sites are in the same one.
6. A journey lists the cells that it crosses in order, from the owner of its start to the owner of its end, with no gap.

## Other rules
- Coincident means within 1e-12 radians. A site joins the earliest cell whose first site is that close. Later sites of a cell don't count, so a chain of close sites can't stretch it, and two close sites can land in different cells if only one is in reach of that first site.
- Cells that meet only at a corner aren't neighbors, so a cell of a grid has four and not eight. A border of up to 1e-14 radians counts as a corner. But no corner is moved farther than that, so a long run of such borders is thinned out, and doesn't vanish. Within such a run, a border of up to twice that length may go.
- Sites on a grid of latitudes and longitudes share their circles exactly, if they're given in degrees.
- A journey leaves out a cell that it's in for no more than 1e-14 radians, unless the cell owns a waypoint. So one leg's cell may touch the next one's only at a corner, and a leg may have no length. But no leg is stretched by more than that, so a long run of such cells is thinned out, and doesn't vanish.
- A journey along a border is in the cell that owns the border. That's judged after rounding, so one from a border's `start` to its `end` may be in either cell, or cross from one to the other.
- A journey with no waypoints has no legs. Waypoints within 1e-12 radians of opposite count as opposite.
- A longitude may be any finite number. It reads back from -180 to 180, and as 0 at a pole.
