// Gives all or nearly all of a map's value to one region, which squeezes the rest into thin layers.

import cartogram { Region }
import random
import ../helpers/sketch { page, square_frame }
import ../maps/shards { shards }
import ../maps/squares { outbreak }

test "a lone value takes no more steps than ordinary values do" {
  set_time_limit(120s)
  seed = each(0..8)
  var rng = random.new(seed)
  (across, margin) = (rng.between(16, 20), F64(rng.below(3)))
  (given, frame) = if seed % 2 == 0 {
    (outbreak(across, 0, 0), square_frame(-margin, F64(across) + margin))
  } else {
    (shards(seed, across * across, 10.0), page)
  }

  (first_case, rest) = (rng.below(given.size), if rng.chance(0.75) { 0.0 } else { 1e-5 })
  regions = List.filled_by(given.size, i => {
    Region { ..given[i], value: if i == first_case { 1.0 } else { rest } }
  })

  map = cartogram.resize(regions, frame)
  expect map.ending == :within_tolerance and map.total_errors.size - 1 <= 30
}
