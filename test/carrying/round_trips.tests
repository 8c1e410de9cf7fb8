// Holds README.md to its figures for how far a round trip can miss where the ground is squeezed.

import cartogram { Cartogram, Frame, Point }
import random
import /test/helpers/sketch { page, region, ring }
import ./examples { at, there }
import ../helpers/plain { distance, line_edges }
import ./near_borders { outbreak }

fn miss(map: Cartogram, point: Point) -> F64 {
  distance(map.warp.carry_back(there(map, point)) else panic("it's in the frame"), point)
}

test "round trips along a shrinking region's border miss by no more than README.md says" {
  set_time_limit(120s)
  (west, hairs) = each((1e3, 0.2), (1e4, 3.0), (1e5, 1100.0), (1e6, 32_000.0))
  regions = [region("West", "3,4 5,4 5,6 3,6", west), region("East", "5,4 7,4 7,6 5,6")]
  map = cartogram.resize(regions, page)
  for edge in line_edges(ring("5,4 7,4 7,6 5,6 5,4")) {
    for i in 0..2000 { expect miss(map, edge.at(F64(i) / 2000.0)) <= hairs * 1e-5 }
  }
}

test "round trips among regions that are worth nothing miss by no more than README.md says" {
  set_time_limit(120s)
  map = cartogram.resize(outbreak(20, 10, 10), Frame { min: at(0.0, 0.0), max: at(20.0, 20.0) })
  var rng = random.new(1)
  for _ in 0..20_000 {
    expect miss(map, at(20.0 * rng.float(), 20.0 * rng.float())) <= 2.0 * 2e-5
  }

  for edge in line_edges(ring("10,10 11,10 11,11 10,11 10,10")) {
    for i in 0..2000 { expect miss(map, edge.at(F64(i) / 2000.0)) <= 16.0 * 2e-5 }
  }
}
