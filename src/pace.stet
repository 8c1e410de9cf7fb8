// Chooses how much each region should grow or shrink in one step.

import math
import ./targets { relative_error }

// A step is worked out as if it were small, so it asks for at most a doubling or a halving.
const max_growth = 1.0
const max_shrinkage = 0.5

// The open ground, which is the part of the frame in no region, may lend or take up this share of
// its area while some regions wait for others.
const ground_slack = 0.2

pub data Goals { targets: List<F64>, originals: List<F64>, frame_area: F64, tolerance: F64 }

pub fn Goals.error(self, region: Int, area: F64) -> F64 {
  relative_error(area, @targets[region], @originals[region])
}

pub fn Goals.are_met(self, areas: [F64]) -> Bool {
  for region, area in areas {
    if not (@error(region, area).abs() <= @tolerance) { return false }
  }

  true
}

// Returns a change for each region, which is toward its target and which the frame has room for.
pub fn Goals.wanted_growth(self, areas: [F64]) -> List<F64> {
  var wanted = List<F64>(), spare = List<F64>()
  for region, area in areas {
    change = (@targets[region] - area).clamp(-max_shrinkage * area, max_growth * area)

    // A region that's worth nothing could shrink forever, so in time it only does so to make room.
    is_small_enough = @targets[region] == 0.0 and @error(region, area) <= @tolerance / 2.0
    wanted.push(if is_small_enough { 0.0 } else { change })
    spare.push(if is_small_enough { -change } else { 0.0 })
  }

  growth = math.sum_of(wanted, change => max(change, 0.0))
  shrinkage = math.sum_of(wanted, change => max(-change, 0.0))
  lent = math.sum(areas) - math.sum(@originals)
  slack = max(@frame_area - math.sum(@originals), 0.0) * ground_slack
  room = shrinkage + max(slack - lent, 0.0)
  demand = growth + max(slack + lent, 0.0)

  total_spare = math.sum(spare)
  spare_share = share(max(growth - room, 0.0), total_spare)
  growth_share = share(room + total_spare, growth)
  shrinkage_share = share(demand, shrinkage)
  List.filled_by(areas.size, region => {
    change = wanted[region]
    change * (if change > 0.0 { growth_share } else { shrinkage_share })
      - spare[region] * spare_share
  })
}

// Returns how much of `whole` is covered by `part`, from 0 to 1.
fn share(part: F64, whole: F64) -> F64 {
  if part >= whole { 1.0 } else { part / whole }
}
