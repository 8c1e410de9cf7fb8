// Carries points through a warp, and back.

import random
import ../helpers/carry { Way, carry }
import ../helpers/journey { Journey }
import ../helpers/plain { distance }
import ../helpers/sketch { at, hair, ring }
import ../maps/sources { ValuedSource }
import ../maps/west_and_east { resized_pair }

test "a point that's carried there and back, or back and there, ends where it began" {
  map = resized_pair()
  expect distance(carry(map, at(6.0, 5.0)), at(6.0, 5.0)) > 0.1
  for point in ring("6,5 5,4 0,0 10,10 0,3 4,10 0.1,9.9") {
    expect distance(carry(map, carry(map, point), :back), point) <= hair
    expect distance(carry(map, carry(map, point, :back)), point) <= hair
  }
}

test "a point outside the frame can't be carried back" {
  map = resized_pair()
  for x in [11.0, -1e-300, F64.nan()] { expect map.warp.carry_back(at(x, 5.0)) is none }
}

test "a point comes back to where it began" (source: ValuedSource, seed: Int, way: Way) {
  journey = Journey(source, seed, way)
  var rng = random.new(seed)
  for _ in 0..50 {
    for point in [journey.anywhere(edit rng), journey.landmark(edit rng)] {
      moved = journey.carry(point)
      expect journey.frame.has(moved)
      expect distance(journey.undo(moved), point) <= journey.undo_margin(moved)
    }
  }
}
