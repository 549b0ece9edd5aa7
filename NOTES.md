# Notes

## Open questions
None.

## Rules that must always hold
1. Every point has exactly one owner: the cell whose site is nearest, and on a border, the one that was listed first. That's judged after places are rounded.
2. If your cell is my neighbor, then mine is yours.
3. The cells' areas add up to the whole sphere.
4. Any sites at all give valid cells: one site, two, a ring, a grid, a tight cluster, or sites at the poles.
5. Every site is in exactly one cell, and coincident sites are in the same one.
6. A journey lists the cells that it crosses in order, from the owner of its start to the owner of its end, with no gap.

## Other rules
- Coincident means within 1e-12 radians. A site joins the earliest cell whose first site is that close. Later sites of a cell don't count, so a chain of close sites can't stretch it, and two close sites can land in different cells if only one is in reach of that first site.
- Cells that meet only at a corner aren't neighbors, so a cell of a grid has four and not eight. A border of up to 1e-14 radians counts as a corner. But no corner is moved farther than that, so a long run of such borders is thinned out, and doesn't vanish.
- Sites on one parallel or meridian, or on a grid of latitudes and longitudes, share their circles exactly. Rounded vectors along a tilted circle don't, so if they're close together, their cells can have extra, very short borders where they meet.
- A journey leaves out a cell that it's in for no more than 1e-14 radians, unless the cell owns a waypoint. So one leg's cell may touch the next one's only at a corner, and a leg may have no length. But no leg is stretched by more than that, so a long run of such cells is thinned out, and doesn't vanish.
- A journey along a border is in the cell that owns the border.
- A journey with no waypoints has no legs. Waypoints within 1e-12 radians of opposite count as opposite.
- A longitude may be any finite number. It reads back from -180 to 180, and as 0 at a pole.
