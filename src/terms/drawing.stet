// What claims mean by saying that the caller's polygons show some borders.

import ../borders { Ring }
import ../grid { Grid, GridPoint }
import ../shapes { Point, Polygon }
import ./area { place }

// The polygons have all of a region's rings and no others, in order, and point for point.
pub spec fn shows(
  polygons: [Polygon],
  region: Int,
  rings: [Ring],
  points: [GridPoint],
  grid: Grid,
) -> Bool {
  own = rings.filter(ring => ring.region == region)
  identical(
    loops(polygons),
    own.map(ring => Loop { is_hole: ring.is_hole, points: drawn(ring, points, grid) }),
  )
}

pub spec data Loop { is_hole: Bool, points: [Point] }

pub spec fn loops(polygons: [Polygon]) -> [Loop] { polygons.flat_map(polygon => loops_of(polygon)) }

pub spec fn loops_of(polygon: Polygon) -> [Loop] {
  [Loop { is_hole: false, points: polygon.outline }]
    + polygon.holes.map(hole => Loop { is_hole: true, points: hole })
}

pub spec fn drawn(ring: Ring, points: [GridPoint], grid: Grid) -> [Point] {
  open = ring.corners.map(corner => grid.point(place(points, corner)))
  if ring.repeats_first { open + open.first_items(1) } else { open }
}
