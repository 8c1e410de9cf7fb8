// Measures the area inside a ring, whether it's a region's or a carried one.

import ./grid { GridPoint, turn }
import ./terms/area { shoelace }

// The result is negative if the ring runs clockwise. `place_of` says where each corner is.
pub fn twice_signed_area<Corner: Plain>(
  corners: [Corner],
  place_of: pure fn(Corner) -> GridPoint,
) -> i128 {
  spec ring = corners.map(corner => place_of(corner))
  claim result == shoelace(ring)

  var total: i128 = 0
  for i in 2..corners.size {
    invariant total == shoelace(ring.first_items(i))

    total += turn(place_of(corners[0]), place_of(corners[i - 1]), place_of(corners[i]))
  }

  total
}
