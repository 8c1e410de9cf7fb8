// Finds the zones that points and paths are in. A zone is a stretch of ground that no border
// divides, such as one polygon of a region, a lake or the sea.

import vectors { Vec2 }
import ./borders { Ring }
import ./grid { GridPoint, weighted_mean }
import ./leg { Leg }
import ./mesh { Mesh }
import ./nearby { distance_to_segment }

// The map as it is at the start of a leg. `zones` has the zone of each triangle, and a place that's
// within `margin` cells of a border is in none.
pub data Chart { leg: Leg, zones: [u32], margin: F64 }

// Returns the zone of each triangle. Zones are numbered as the rings come to them, so a zone has
// the same number in every stage's mesh.
pub fn zones_of(mesh: Mesh, rings: [Ring]) -> List<u32> {
  var zones = List<u32?>.filled(mesh.triangle_count(), none), count: u32 = 0
  for ring in rings {
    for (from, to) in ring.edges() {
      for side in [mesh.side_from(from, to), mesh.side_from(to, from)] {
        first = (side else continue) / 3
        if zones[first] is not none { continue }
        fill(edit zones, mesh, first, count)
        count += 1
      }
    }
  }

  zones.map(zone => zone else panic("every zone has a border"))
}

fn fill(edit zones: [u32?], mesh: Mesh, first: Int, zone: u32) {
  var pending: List<Int> = [first]
  while pending.pop() is some(triangle) {
    if replace(edit zones[triangle], zone) is not none { continue }
    for side in 3 * triangle..3 * triangle + 3 {
      if not mesh.is_border(side) and mesh.twin(side) is some(twin) { pending.push(twin / 3) }
    }
  }
}

// Returns the zone that a point is in, or none if it's on a border.
pub fn Chart.zone_at(self, point: GridPoint) -> u32? {
  triangle = @leg.locate(point)
  if @is_on_border(point, triangle) { none } else { @zones[triangle] }
}

// Returns a point that's in a zone, and is as near to the given one as the zone's triangles allow.
// It's none if they're all too thin to be sure of holding a grid point.
pub fn Chart.nearest_in(self, zone: u32, point: GridPoint) -> GridPoint? {
  if @zone_at(point) == zone { return point }

  Leg { mesh, before, .. } = @leg
  var best: GridPoint? = none, least = F64.infinity()
  var seen = Set<Int>(), queue = Heap<(F64, Int)>()
  queue.push((0.0, @leg.locate(point)), is_nearer)
  while queue.pop(is_nearer) is some((distance, triangle)) and distance < least {
    if not seen.add(triangle) { continue }

    // Rounding moves a place by under three quarters of a cell.
    corners = mesh.corners(triangle).map(corner => point.to(before[corner]))
    if @zones[triangle] == zone and way_inside(corners, @margin + 0.75) is some(offset) {
      if offset.length() < least { (best, least) = (point.moved(offset), offset.length()) }
    }

    for side in 3 * triangle..3 * triangle + 3 {
      gap = distance_to_segment(point, before[mesh.from(side)], before[mesh.to(side)])
      if mesh.twin(side) is some(twin) { queue.push((gap, twin / 3), is_nearer) }
    }
  }

  best
}

fn is_nearer(one: (F64, Int), other: (F64, Int)) -> Bool { one.0 < other.0 }

// Returns the nearest place to (0, 0) that's `depth` inside a triangle, or none if it's too thin.
fn way_inside(corners: [Vec2<F64>], depth: F64) -> Vec2<F64>? {
  [a, b, c] = corners else panic("a triangle has three corners")
  (at_a, at_b, at_c) = ((b - c).length(), (c - a).length(), (a - b).length())
  perimeter = at_a + at_b + at_c
  radius = (b - a).cross(c - a) / perimeter
  if not (radius > depth) { return none }

  // Such places make a smaller triangle, with the same center of its inscribed circle.
  center = (a.scale(at_a) + b.scale(at_b) + c.scale(at_c)).scale(1.0 / perimeter)
  inner = corners.map(corner => corner.mix(center, depth / radius))
  feet = List.filled_by(3, i => {
    (start, along) = (inner[i], inner[(i + 1) % 3] - inner[i])
    start + along.scale((-start.dot(along) / along.length_squared()).clamp(0.0, 1.0))
  })

  feet.min_by(foot => foot.length())
}

// Returns the zones that a path passes through, in order. Touching one or running along its border
// doesn't count.
pub fn Chart.itinerary(self, path: [GridPoint]) -> List<u32> {
  var passed = List<u32>()
  for span in @leg.spans(path) {
    zone = @zones[span.triangle]
    if passed.last() == zone { continue }

    // A span's middle is at least half as far inside its triangle as any other place on it.
    middle = weighted_mean([span.from, span.to], [1, 1])
    if not @is_on_border(middle, span.triangle) { passed.push(zone) }
  }

  passed
}

// Spreads out from the triangle that holds a point, across the sides that are within the margin.
fn Chart.is_on_border(self, point: GridPoint, triangle: Int) -> Bool {
  Leg { mesh, before, .. } = @leg
  var reached: List<Int> = [triangle], searched = 0
  while reached.get(searched) is some(next) {
    searched += 1
    for side in 3 * next..3 * next + 3 {
      (from, to) = (before[mesh.from(side)], before[mesh.to(side)])
      if distance_to_segment(point, from, to) > @margin { continue }
      if mesh.is_border(side) { return true }
      if mesh.twin(side) is some(twin) { reached.push_unique(twin / 3) }
    }
  }

  false
}
