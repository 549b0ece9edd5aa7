# Notes

## Open questions
- **How close is "coincident"?** The spec doesn't say. Sites within 1e-12 radians (6 micrometers on Earth) share a cell, since (0.1, 0.2, 0.3) and (1, 2, 3), or longitudes -0.1 and 359.9, differ only by rounding.
- **Are cells that meet only at a corner neighbors?** Here they aren't, so a cell of a grid has four neighbors and not eight.

## Rules that must always hold
1. Every point has exactly one owner: the cell whose site is nearest, and on a border, the one that was listed first.
2. If your cell is my neighbor, then mine is yours.
3. The cells' areas add up to the whole sphere.
4. Any sites at all give valid cells: one site, two, a ring, a grid, a tight cluster, or sites at the poles.
5. Every site is in exactly one cell, and coincident sites are in the same one.
6. A journey lists the cells that it crosses in order, from the owner of its start to the owner of its end, with no gap.

## Other rules
- A site joins the earliest cell whose first site is within 1e-12 radians. Later sites of a cell don't count, so a chain of close sites can't stretch it, and two close sites can land in different cells if only one is in reach of that first site.
- A tie is judged after places are rounded. Halfway between longitudes 10 and 30 has one owner, always the same, but rounding may pick the later site.
- A border of up to 1e-14 radians counts as a corner, and doesn't make its cells neighbors.
- Sites on one parallel or meridian, or on a grid of latitudes and longitudes, share their circles exactly. Rounded vectors along a tilted circle don't, so if they're close together, their cells can have extra, very short borders where they meet.
- A journey leaves out a cell that it's in for no more than 1e-14 radians, unless the cell owns a waypoint. So one leg's cell may touch the next one's only at a corner, and a leg may have no length.
- A journey along a border is in the cell that owns the border.
- A journey with no waypoints has no legs. Waypoints within 1e-12 radians of opposite count as opposite.
- A longitude may be any finite number. It reads back from -180 to 180, and as 0 at a pole.
