// Carries points that are near a border, where regions shrink or grow a great deal.

import cartogram { Frame, Point, Polygon, Region }
import /src/sketch { page, region, ring }
import ./carrying { at, only, there }
import ./plain { exact, holds }

test "a town stays in a region that shrinks a lot" {
  set_time_limit(120s)
  (west, town) = each(
    (1e6, at(6.95, 4.64)),
    (1e5, at(5.0001, 4.8)),
    (1e4, at(5.000001, 4.56)),
    (1e3, at(6.92, 5.99999998)),
  )

  regions = [region("West", "3,4 5,4 5,6 3,6", west), region("East", "5,4 7,4 7,6 5,6")]
  map = cartogram.resize(regions, page)
  expect map.regions.map(it => holds(it.polygons, there(map, town))) == [false, true]
  expect only(map.warp.carry_line([at(1.0, 1.0), town, at(9.0, 9.0)])).has(there(map, town))
}

// Returns unit squares, of which the one in this column and row has all the value.
pub fn outbreak(across: Int, column: Int, row: Int) -> List<Region> {
  List.filled_by(across * across, i => {
    (x, y) = (i % across, i / across)
    value = if (x, y) == (column, row) { 1.0 } else { 0.0 }
    region("{x},{y}", "{x},{y} {x + 1},{y} {x + 1},{y + 1} {x},{y + 1}", value)
  })
}

test "a town stays in a region that's worth nothing" {
  set_time_limit(120s)
  regions = outbreak(20, 10, 10)
  map = cartogram.resize(regions, Frame { min: at(0.0, 0.0), max: at(20.0, 20.0) })
  for town in ring("10.5,9.99999 10.5,11.00001 9.7,10.00001 11.3,10.99999") {
    for i, it in regions {
      expect holds(map.regions[i].polygons, there(map, town)) == holds(it.polygons, exact(town))
    }
  }
}
