# Notes

## Open questions
- **Should a closed line that's cut be joined up at its start?** If it starts inside the frame and leaves it, its last piece ends where its first begins. They come back as two, since joining them would put the line's points out of order.
- **What is the area of a polygon that crosses itself, or whose holes aren't inside it?** It's carried like any other. Each ring counts for the size of its signed area, so the loops of a figure eight offset each other, and holes that outweigh their outline give less than zero. The alternative is to refuse it.
- **Is it enough to warn of frames that are tiny for their distance from zero?** Beyond about a million times a frame's size, floats are so coarse that a hair is lost with less than a thousandfold stretch. At 0.01 wide and 5,000,000 out, a round trip missed by 6 hairs on a map whose values were 100 to 1. No method could avoid that without changing what `carry` returns, so README.md says to subtract an origin.

## Rules that must always hold
1. Regions that shared a border still share exactly the same border points.
2. Regions that didn't touch still don't.
3. No step folds the map or makes borders cross, and nothing leaves the frame.
4. No step increases the total area error.
5. A missing value is reported, and is never treated as zero.
6. The areas and errors that I'm told are those of the shapes that I get.
7. A point that I carry through the warp stays in its region, unless it's within `snap` of the border.
8. A carried line passes through the same regions in the same order, in either direction of the warp, except where it's within a hair or `snap` of a border. A hair is a millionth of the frame's longer side.
9. Districts that shared an edge still share exactly the same points along it.
10. Nothing that's carried leaves the frame.

## Other rules
- Each ring keeps its direction, its starting corner and whether it repeats its first point. A point that's repeated straight away comes back once. In both cases, a point within `snap` counts as a repeat.
- A map that's already within the tolerance takes no steps, and gets no points but its neighbors' corners.
- Coordinates come back rounded to the grid, even if nothing moved. Those inside the frame and within `snap` of a side are moved onto it.
- A region's own polygons may adjoin. A ring or a spike with no area is carried along, so long as its region has some area.
- Names are only labels, and needn't be unique.
- No regions at all, or only regions with no value under `:keep_area`, give the map back unchanged.
- The same input always gives the same map.

### Carrying, there or back
- A line's own points come back in order, each exactly where it's carried alone. Any other place on it lands within a hair of the returned line, which has no detours. Points are added where the warp bends it, so a map that took no steps adds none.
- A line is cut at the frame's sides, which count as inside. The pieces come in order and run the same way, and one with no length is left out. A line that only touches a side from within stays in one piece.
- A polygon's rings are carried as lines, with their closing edges, and keep their form as a region's do. A polygon with a point outside the frame is refused.
- A coordinate that isn't finite is refused, even in a part of a line that's outside the frame. A refusal gives the first point at fault, taking the outline before the holes.
- An edge gets the same points in every line or ring that lists it, whichever way it runs.
- `snap` doesn't apply to what's carried. Points count as repeats only if the grid can't tell them apart, so a ring that's closed but for rounding noise comes back closed, and a piece within one cell has no length.
- A point that's carried there and back, or back and there, ends within a hair of where it began.
- Where the warp stretches or squeezes more than a thousandfold, each of those hairs is one for each thousandfold.

### Settled by the owner
- A missing value makes the call fail, and every such region is named. A caller can ask to carry on, and those regions then keep the area that they had.
- The frame is a rectangle that holds the whole map, before and after. Its corners stay put, and a point on one of its sides slides along that side.
- The total area error is the sum of each region's distance from its target area, as a share of the whole map's area. One region's own error may rise in a step.
- Points within `snap` of each other count as one point, and a point that near an edge counts as on it. Neighbors are judged after that.
- Lakes and the sea have no target. Together they keep about the area that they had, but a lake has come back with a quarter of its area, and with 3.5 times it. A caller can hold one by giving it as a region with no value, under `:keep_area`.
- An island or a hole that's smaller than `snap` comes back as a point or a line, and nothing says so.
- A point outside the frame isn't moved onto it, however close it is. So a longitude of 180.00000000000006 needs a wider frame.
- A hole that's listed under the wrong polygon of its region is accepted, and comes back there. The areas are right if all of the region's rings are drawn as one shape.
