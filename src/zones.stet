// Finds the zones that a path passes through. A zone is a stretch of ground that no border divides,
// such as one polygon of a region, a lake or the sea.

import ./grid { GridPoint, weighted_mean }
import ./leg { Leg }
import ./mesh { Mesh }
import ./nearby { distance_to_segment }

// The map as it is at the start of a leg. `zones` has the zone of each triangle, and a place that's
// within `margin` cells of a border is in none.
pub data Chart { leg: Leg, zones: [u32], margin: F64 }

// Returns the zone of each triangle. A zone has the number of its first triangle.
pub fn zones_of(mesh: Mesh) -> List<u32> {
  var zones = List.filled_by(mesh.triangle_count(), triangle => u32(triangle))
  var pending = List<Int>()
  for first in 0..zones.size {
    if zones[first] == first { pending.push(first) }
    while pending.pop() is some(triangle) {
      for side in 3 * triangle..3 * triangle + 3 {
        beyond = (mesh.twin(side) else continue) / 3
        if mesh.is_border(side) or zones[beyond] == first { continue }
        zones[beyond] = u32(first)
        pending.push(beyond)
      }
    }
  }

  zones
}

// Returns the zones that a path passes through, in order. Touching one or running along its border
// doesn't count.
pub fn Chart.itinerary(self, path: [GridPoint]) -> List<u32> {
  var passed = List<u32>()
  for span in @leg.spans(path) {
    zone = @zones[span.triangle]
    if passed.last() == zone { continue }

    // A span's middle is at least half as far inside its triangle as any other place on it.
    middle = weighted_mean([span.from, span.to], [1, 1])
    if not @is_on_border(middle, span.triangle) { passed.push(zone) }
  }

  passed
}

// Spreads out from the triangle that holds a point, across the sides that are within the margin.
fn Chart.is_on_border(self, point: GridPoint, triangle: Int) -> Bool {
  Leg { mesh, before, .. } = @leg
  var reached: List<Int> = [triangle], searched = 0
  while reached.get(searched) is some(next) {
    searched += 1
    for side in 3 * next..3 * next + 3 {
      (from, to) = (before[mesh.from(side)], before[mesh.to(side)])
      if distance_to_segment(point, from, to) > @margin { continue }
      if mesh.is_border(side) { return true }
      if mesh.twin(side) is some(twin) { reached.push_unique(twin / 3) }
    }
  }

  false
}
