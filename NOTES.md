# Notes

## Rules that must always hold
1. Every place has exactly one owner: the cell whose site is nearest, and on a border, the one that was listed first. That's judged after places are rounded.
2. If your cell is my neighbor, then mine is yours. So it is for neighbors within reach.
3. The cells' areas add up to the whole sphere, and so do the covered areas with the uncovered one. A longer reach never covers less. All of that holds within the tolerance for areas, and no area is negative.
4. Any sites at all give valid cells: one site, two, a ring, a grid, a tight cluster, or sites at the poles.
5. Every site is in exactly one cell, and coincident sites are in the same one.
6. A journey lists the cells that it crosses in order, from the owner of its start to the owner of its end, with no gap. A reach only splits it further, and at each waypoint it has that waypoint's own mark.
7. A place is served just when it's within its owner's own reach, however far another cell reaches. That goes for a place right on a border too, where rounding may decide who the owner is. Journeys agree with that, but for rounding at the rim or on a border. An outline is the edge of the covered part, so a place on it needn't be served.
8. A cell's covered area and outline go by its own reach alone, and giving every cell the same distance gives exactly the answers that one reach gives.
9. Finding who owns or serves a place is quick however many cells meet there, unless it's near a cell with thousands of neighbors.

## Other rules
- Only a cell's first site decides which sites join it. So a chain of close sites can't stretch a cell, and two close sites can land in different cells if only one is close enough to that first site.
- A border of up to 1e-14 radians counts as a corner. But no corner is moved farther than that, so a long run of such borders is thinned out, and doesn't vanish. Within such a run, a border of up to twice that length may go.
- Sites on a grid of latitudes and longitudes share their circles exactly, if they're given in degrees. So a cell of such a grid has four neighbors and not eight.
- A journey leaves out a cell that it's in for no more than 1e-14 radians, unless the cell owns a waypoint. So one leg's cell may touch the next one's only at a corner, and a leg may have no length. But no leg is stretched by more than that, so a long run of such cells is thinned out, and doesn't vanish.
- A journey along a border is in the cell that owns the border. That's judged after rounding, so one from a border's `start` to its `end` may be in either cell, or cross from one to the other.
- A journey with no waypoints has no legs.
- A journey only touches a rim unless it gets more than 1e-14 radians past it. If its whole way through a cell is that close to the rim, it keeps the mark that it had, or takes the next waypoint's if that waypoint ends it.
- A covered piece of a border, or a stretch of rim between two borders, counts as a point if it's no more than 1e-14 radians long. A border is wholly covered if none of it is more than 3e-14 radians beyond the reach.
- A longitude may be any finite number. It reads back from -180 to 180 degrees, and as 0 at a pole.
- Input that isn't finite is refused for that, whatever else is wrong with the place or the distance. So a reach of minus infinity isn't refused as negative.
