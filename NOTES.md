# Notes

## Open questions
There are none.

## Rules that must always hold
1. Every point has exactly one owner: the cell whose site is nearest, and on a border, the one that was listed first. That's judged after places are rounded.
2. If your cell is my neighbor, then mine is yours.
3. The cells' areas add up to the whole sphere.
4. Any sites at all give valid cells: one site, two, a ring, a grid, a tight cluster, or sites at the poles.
5. Every site is in exactly one cell, and coincident sites are in the same one.
6. A journey lists the cells that it crosses in order, from the owner of its start to the owner of its end, with no gap. So does a journey with a reach.
7. A place is served just when it's within its owner's own reach, however far another cell reaches. That goes for a place right on a border too, where rounding may decide who the owner is. Journeys agree with that, but for rounding at the rim or on a border. An outline is the edge of the covered part, so a place on it needn't be served.
8. The covered areas and the uncovered area add up to the whole sphere, and a longer reach never covers less, both within the tolerance for areas. No area is negative.
9. If your cell is my neighbor within reach, then mine is yours.
10. A journey with a reach is the one without it, split further. At each waypoint it has that waypoint's own mark.
11. Changing one cell's reach changes no other cell's covered area or outline.
12. Giving every cell the same distance gives exactly the answers that one reach gives.
13. Finding who owns or serves a place is quick however many cells meet there, unless it's near a cell with thousands of neighbors.

## Other rules
- Coincident means within 1e-12 radians. A site joins the earliest cell whose first site is that close. Later sites of a cell don't count, so a chain of close sites can't stretch it, and two close sites can land in different cells if only one is in reach of that first site.
- Cells that meet only at a corner aren't neighbors, so a cell of a grid has four and not eight. A border of up to 1e-14 radians counts as a corner. But no corner is moved farther than that, so a long run of such borders is thinned out, and doesn't vanish. Within such a run, a border of up to twice that length may go.
- Sites on a grid of latitudes and longitudes share their circles exactly, if they're given in degrees.
- A journey leaves out a cell that it's in for no more than 1e-14 radians, unless the cell owns a waypoint. So one leg's cell may touch the next one's only at a corner, and a leg may have no length. But no leg is stretched by more than that, so a long run of such cells is thinned out, and doesn't vanish.
- A journey along a border is in the cell that owns the border. That's judged after rounding, so one from a border's `start` to its `end` may be in either cell, or cross from one to the other.
- A journey with no waypoints has no legs. Waypoints within 1e-12 radians of opposite count as opposite.
- A longitude may be any finite number. It reads back from -180 to 180, and as 0 at a pole.
- Rounding decides whether sites are on one circle, and whether a place is on a border. Lookups may be slower in a cell with thousands of neighbors. The owner has settled all three.
- A journey only touches a rim unless it gets more than 1e-14 radians past it. If its whole way through a cell is that close to the rim, it keeps the mark that it had, or takes the next waypoint's if that waypoint ends it.
- A covered piece of a border, or a stretch of rim between two borders, counts as a point if it's no more than 1e-14 radians long. A border is wholly covered if none of it is more than 3e-14 radians beyond the reach.
- A wholly covered cell keeps its own area, even if it's so narrow that this has fewer than six digits. The owner has settled that.
- Two cells are neighbors within reach only if both reach their border, and reaches go by cell number alone. The owner has settled both.
- Among distances for each cell, minus infinity is refused as not finite, as it is for one reach.
