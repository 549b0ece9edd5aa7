# Notes

## Open questions
- **How close is "coincident"?** The spec doesn't say. Sites within 1e-12 radians (6 micrometers on Earth) share a cell, since (0.1, 0.2, 0.3) and (1, 2, 3), or longitudes -0.1 and 359.9, differ only by rounding.
- **Are cells that meet only at a corner neighbors?** Here they aren't, so a cell of a grid has four neighbors and not eight.

## Rules that must always hold
1. Every point has exactly one owner: the cell whose site is nearest, and on a border, the one that was listed first.
2. If your cell is my neighbor, then mine is yours.
3. The cells' areas add up to the whole sphere.
4. Any sites at all give valid cells: one site, two, a ring, a grid, a tight cluster, or sites at the poles.
5. Every site is in exactly one cell, and coincident sites are in the same one.
6. A journey lists the cells that it crosses in order, from the owner of its start to the owner of its end, with no gap.
