# Notes
There are no open questions. Below, a hair is a millionth of the frame's longer side.

## Rules that must always hold
1. What was shared stays shared. Regions that shared a border still have exactly the same points along it, and so do lines or districts that shared an edge, if they're carried with the same leeway.
2. Regions that didn't touch still don't.
3. No step folds the map or makes borders cross.
4. Nothing leaves the frame, whether it's resized or carried.
5. No step increases the total area error, though one region's own error may rise.
6. A missing value is reported, and is never treated as zero.
7. The areas and errors that I'm told are those of the shapes that I get.
8. A good map is never refused as an overlap, at any `snap`. It may have slivers along its borders that are thinner than `snap`.
9. A point that I carry, there or back, stays in its region, its lake or the sea, unless it's within `snap` of a border. That holds whatever the values are. On the way back, its region is the snapped one, so it may land outside the polygon that I gave, by up to `snap`.
10. A line that I carry, there or back and at any leeway, passes through the same regions in the same order, except where it's within a hair or `snap` of a border.
11. A carried line has my own points in order, each exactly where carrying it alone puts it, and a lighter one never strays from the full one by more than the leeway.
12. Each carried ring keeps its direction, or I'm told that one didn't.

For rules 9 and 10, a seam between a region's own polygons counts as a border.

## Other rules
These are the ones that neither SPEC.md nor README.md gives.

### Resizing
- The same input always gives the same map.
- Names are only labels, and needn't be unique.
- No regions at all, or only regions with no value under `:keep_area`, give the map back unchanged.
- A map that's already within the tolerance takes no steps, and gets no points but its neighbors' corners.
- A region's rings keep their direction, their starting corner and whether they repeat their first point. A point that's repeated straight away comes back once. In both cases, a point within `snap` counts as a repeat.
- A region's own polygons may adjoin. A ring or a spike with no area is carried along, so long as its region has some area.
- A hole that's listed under the wrong polygon of its region is accepted, and comes back there. The areas are right if all of the region's rings are drawn as one shape.
- Lakes and the sea have no target. Together they keep about the area that they had, but a lake has come back with a quarter of its area, and with 3.5 times it. A caller can hold one by giving it as a region with no value, under `:keep_area`.
- The frame's corners stay put, and a point on one of its sides slides along that side.

### Snapping
- Coordinates come back rounded to the grid, even if nothing moved.
- A point that's inside the frame and within `snap` of a side is moved onto it, unless another corner is nearer. One that's outside isn't, however close it is, so a longitude of 180.00000000000006 needs a wider frame.
- `snap` is never less than two cells of the grid, so at 0, borders that only rounding parts are still joined.
- A corner that's within `snap` of an edge counts as on it, except where corners crowd. Neighbors are judged after snapping.
- Slivers count between a region's own rings too. An overlap that's a little thicker than `snap` may be snapped shut, and is then accepted.
- An island or a hole that's smaller than `snap` comes back as a point or a line, and nothing says so.

### Carrying, there or back
- A carried line has no detours, and a map that took no steps adds no points to it. One that only touches a side of the frame from within stays in one piece.
- `snap` doesn't apply to what's carried. Points count as repeats, and come back once, only if the grid can't tell them apart. So a ring that's closed but for rounding noise comes back closed, and a piece within one cell has no length and is left out.
- A ring's closing edge is carried like any other.
- A coordinate that isn't finite is refused even in a part of a line that's outside the frame. The first point at fault is sought in the outline before the holes.
- A lighter ring may cross itself, since shared edges and the order of my own points come first.
