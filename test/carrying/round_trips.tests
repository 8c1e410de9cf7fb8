// Holds README.md to its figures for how far a round trip can miss where the ground is squeezed.

import cartogram { Cartogram, Point }
import random
import ../helpers/carry { carry }
import ../helpers/plain { distance, line_edges }
import ../helpers/sketch { at, ring, square_frame }
import ../maps/squares { outbreak }
import ../maps/west_and_east { east_square, resized_pair }

fn miss(map: Cartogram, point: Point) -> F64 {
  distance(carry(map, carry(map, point), :back), point)
}

test "round trips along a shrinking region's border miss by no more than README.md says" {
  set_time_limit(120s)
  (west, hairs) = each((1e3, 0.2), (1e4, 3.0), (1e5, 1100.0), (1e6, 32_000.0))
  map = resized_pair(west, 1.0)
  for edge in line_edges(ring("{east_square} 5,4")) {
    for i in 0..2000 { expect miss(map, edge.at(F64(i) / 2000.0)) <= hairs * 1e-5 }
  }
}

test "round trips among regions that are worth nothing miss by no more than README.md says" {
  set_time_limit(120s)
  map = cartogram.resize(outbreak(20, 10, 10), square_frame(0.0, 20.0))
  var rng = random.new(1)
  for _ in 0..20_000 {
    expect miss(map, at(20.0 * rng.float(), 20.0 * rng.float())) <= 2.0 * 2e-5
  }

  for edge in line_edges(ring("10,10 11,10 11,11 10,11 10,10")) {
    for i in 0..2000 { expect miss(map, edge.at(F64(i) / 2000.0)) <= 16.0 * 2e-5 }
  }
}
