# Notes

## Open questions
- **On the way back, is a point's region the one that I gave, or the snapped one?** It's the snapped one. They differ only where snapping moved a border, so a point may land outside the polygon that I gave, but within `snap` of it. The alternative is to push it on into that polygon, which at a raised `snap` would make round trips miss by many hairs.

## Rules that must always hold
1. Regions that shared a border still share exactly the same border points.
2. Regions that didn't touch still don't.
3. No step folds the map or makes borders cross, and nothing leaves the frame.
4. No step increases the total area error.
5. A missing value is reported, and is never treated as zero.
6. The areas and errors that I'm told are those of the shapes that I get.
7. A point that I carry through the warp, there or back, stays in its region, unless it's within `snap` of the border. That holds whatever the values are.
8. A carried line passes through the same regions in the same order, in either direction of the warp, except where it's within a hair or `snap` of a border. A hair is a millionth of the frame's longer side.
9. Districts that shared an edge still share exactly the same points along it, if they're carried with the same leeway.
10. Nothing that's carried leaves the frame.
11. A lighter line never strays from the full one by more than the leeway.
12. My own points come back in order, each exactly where carrying it alone puts it.
13. A good map is never refused as an overlap, at any `snap`. It may have slivers along its borders that are thinner than `snap`.
14. Each carried ring keeps its direction, or I'm told that one didn't.

## Other rules
- Each ring keeps its direction, its starting corner and whether it repeats its first point. A point that's repeated straight away comes back once. In both cases, a point within `snap` counts as a repeat.
- A map that's already within the tolerance takes no steps, and gets no points but its neighbors' corners.
- Coordinates come back rounded to the grid, even if nothing moved. Those inside the frame and within `snap` of a side are moved onto it, unless another corner is nearer.
- `snap` is never less than two cells of the grid, so at 0, borders that only rounding parts are still joined.
- Slivers count between a region's own rings too. An overlap that's a little thicker than `snap` may be snapped shut, and is then accepted.
- A region's own polygons may adjoin. A ring or a spike with no area is carried along, so long as its region has some area.
- Names are only labels, and needn't be unique.
- No regions at all, or only regions with no value under `:keep_area`, give the map back unchanged.
- The same input always gives the same map.

### Carrying, there or back
- With no leeway, any place on a line lands within a hair of the returned line, which has no detours. Points are added where the warp bends it, so a map that took no steps adds none.
- A line is cut at the frame's sides, which count as inside. The pieces come in order and run the same way, and one with no length is left out. A line that only touches a side from within stays in one piece.
- A polygon's rings are carried as lines, with their closing edges, and keep their form as a region's do, except that one may turn round. A polygon with a point outside the frame is refused.
- A coordinate that isn't finite is refused, even in a part of a line that's outside the frame. A refusal gives the first point at fault, taking the outline before the holes.
- An edge gets the same points in every line or ring that lists it, whichever way it runs, given the same leeway.
- `snap` doesn't apply to what's carried. Points count as repeats only if the grid can't tell them apart, so a ring that's closed but for rounding noise comes back closed, and a piece within one cell has no length.
- A point in a lake or the sea stays there too. For rule 7, a seam between a region's own polygons counts as a border.
- A point that's carried there and back, or back and there, ends within a hair of where it began.
- Where the warp stretches or squeezes more than a thousandfold, each of those hairs is one for each thousandfold.

### Leeway
- A leeway is given for one call, as a share of the frame's longer side, from 0 to 1. It's measured where the result lies. At 0, which is the default, no point is left out.
- A lighter line or ring is the full one without most of its added points. Each point that's left out is within the leeway of the edge that replaces it. The ends where the frame cuts a line stay.
- Rule 8 holds at any leeway. For that, a seam between a region's own polygons counts as a border too.
- A polygon's area is that of the lighter polygon.

### Settled by the owner
- A missing value makes the call fail, and every such region is named. A caller can ask to carry on, and those regions then keep the area that they had.
- The frame is a rectangle that holds the whole map, before and after. Its corners stay put, and a point on one of its sides slides along that side.
- The total area error is the sum of each region's distance from its target area, as a share of the whole map's area. One region's own error may rise in a step.
- Points within `snap` of each other count as one point, and a point that near an edge counts as on it. Where corners crowd, fewer may be joined, by the rule in README.md. Neighbors are judged after that.
- Lakes and the sea have no target. Together they keep about the area that they had, but a lake has come back with a quarter of its area, and with 3.5 times it. A caller can hold one by giving it as a region with no value, under `:keep_area`.
- An island or a hole that's smaller than `snap` comes back as a point or a line, and nothing says so.
- A point outside the frame isn't moved onto it, however close it is. So a longitude of 180.00000000000006 needs a wider frame.
- A hole that's listed under the wrong polygon of its region is accepted, and comes back there. The areas are right if all of the region's rings are drawn as one shape.
- A closed line that starts inside the frame and is cut isn't joined up at its start. Its last piece ends where its first begins.
- A polygon that crosses itself, or whose holes aren't inside it, is carried like any other. Each ring counts for the size of its signed area, so the loops of a figure eight offset each other, and holes that outweigh their outline give less than zero.
- In a frame that's more than about a million times its size from zero, floats are so coarse that a hair is lost with less than a thousandfold stretch. It's enough that README.md says to subtract an origin.
- A leeway never changes the regions that a line meets, so a line along a border keeps most of its points there.
- A lighter ring may cross itself or turn round, since shared edges and the order of my own points come first.
- Tiny regions may stop short of their targets, since the ending says so.
