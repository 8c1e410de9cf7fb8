# Notes

## Open questions
- **What should a missing value do to the map?** The spec says only that it's reported and isn't zero. A map that shows an unsized region beside sized ones can mislead, so by default the call fails and names every such region. A caller can ask to carry on, and those regions then keep the area that they had.
- **What is the frame?** It's taken to be a rectangle that holds the whole map, before and after. Its corners stay put, and a point on one of its sides slides along that side.
- **What is the total area error?** It's taken to be the sum of each region's distance from its target area, as a share of the whole map's area. One region's own error may rise in a step.
- **When do two regions share a border?** Coordinates carry rounding noise, so points within a billionth of the frame's size count as one point, and a point that near an edge counts as on it. Neighbors are judged after that.
- **Should lakes keep their area?** They have no target, so nothing holds them to it. Beside regions that change a lot, lakes have come back with a quarter of their area, and with 3.5 times it. The alternative is to hold each one, as `:keep_area` holds a region. A caller can get that now by giving a lake as a region with no value.
- **Should a ring that `snap` flattens be refused?** With a raised `snap`, an island or a hole that's smaller than it comes back as a point or a line, and nothing says so. Refusing it would reject maps that have specks.
- **Should a point just outside the frame be moved onto it?** It's refused however close it is, so a longitude of 180.00000000000006 needs a wider frame. Accepting it would mean that `carry` took such points too.
- **Should a hole have to lie in its own outline?** One that's listed under the wrong polygon of its region is accepted, and comes back there. The areas are right if all of the region's rings are drawn as one shape, and wrong if each polygon is drawn alone. The alternative is to refuse it.

## Rules that must always hold
1. Regions that shared a border still share exactly the same border points.
2. Regions that didn't touch still don't.
3. No step folds the map or makes borders cross, and nothing leaves the frame.
4. No step increases the total area error.
5. A missing value is reported, and is never treated as zero.
6. The areas and errors that I'm told are those of the shapes that I get.
7. A point that I carry through the warp stays in its region, unless it's within `snap` of the border.

## Other rules
- Each ring keeps its direction, its starting corner and whether it repeats its first point. A point that's repeated straight away comes back once. In both cases, a point within `snap` counts as a repeat.
- A map that's already within the tolerance takes no steps, and gets no points but its neighbors' corners.
- Coordinates come back rounded to the grid, even if nothing moved. Those inside the frame and within `snap` of a side are moved onto it.
- Lakes and the sea have no target. Together they keep about the area that they had, but each one may not.
- A region's own polygons may adjoin. A ring or a spike with no area is carried along, so long as its region has some area.
- Names are only labels, and needn't be unique.
- No regions at all, or only regions with no value under `:keep_area`, give the map back unchanged.
- The same input always gives the same map.
