// Finds the zones that points and paths are in. A zone is a stretch of ground that no border
// divides, such as one polygon of a region, a lake or the sea.

import vectors { Vec2 }
import ./borders { Ring }
import ./grid { GridPoint, max_rounding, weighted_mean }
import ./leg { Leg }
import ./mesh { Mesh }
import ./nearby { distance_to_segment }

// The zone of each of a mesh's triangles. Its borders may be `blur` cells from the ones that the
// caller has.
pub data Zoning { zones: List<u32> = [], blur: F64 = 0.0 }

// The map as it is at the start of a leg.
pub data Chart { leg: Leg, zoning: read Zoning }

// Returns the zone of each triangle. Zones are numbered as the rings come to them, so a zone has
// the same number in every stage's mesh.
pub fn zones_of(mesh: Mesh, rings: [Ring]) -> List<u32> {
  var zones = List<u32?>.filled(mesh.triangle_count(), none), count: u32 = 0
  for ring in rings {
    for (from, to) in ring.edges() {
      for side in [mesh.side_from(from, to), mesh.side_from(to, from)] {
        first = (side else continue) / 3
        if zones[first] is not none { continue }
        fill(edit zones, mesh, first, count)
        count += 1
      }
    }
  }

  zones.map(zone => zone else panic("every zone has a border"))
}

fn fill(edit zones: [u32?], mesh: Mesh, first: Int, zone: u32) {
  var pending: List<Int> = [first]
  while pending.pop() is some(triangle) {
    if replace(edit zones[triangle], zone) is not none { continue }
    for side in 3 * triangle..3 * triangle + 3 {
      if not mesh.is_border(side) and mesh.twin(side) is some(twin) { pending.push(twin / 3) }
    }
  }
}

// A point that was at `start` on one chart has been carried to `end` on another. Where the ground
// is squeezed, rounding can take it across a border on the way, and this puts it back.
pub fn keep_in_zone(
  origin: Chart,
  start: GridPoint,
  destination: Chart,
  end: GridPoint,
) -> GridPoint {
  // A point on a border has no zone to keep to, and so a region's corners stay its corners.
  zone = origin.zone_at(start, max_rounding) else return end
  destination.nearest_in(zone, end) else end
}

// Returns the zone that a point is in, or none if it's within `margin` cells of a border.
fn Chart.zone_at(self, point: GridPoint, margin: F64) -> u32? {
  triangle = @leg.locate(point)
  if @is_on_border(point, triangle, margin) { none } else { @zoning.zones[triangle] }
}

// Returns a point that's in a zone despite the blur, and is as near to the given one as the zone's
// triangles allow. It's none if they're all too thin to be sure of holding a grid point.
fn Chart.nearest_in(self, zone: u32, point: GridPoint) -> GridPoint? {
  if @zone_at(point, @zoning.blur) == zone { return point }

  Leg { mesh, before, .. } = @leg
  var best: GridPoint? = none, least = F64.infinity()
  var seen = Set<Int>(), queue = Heap<(F64, Int)>()
  queue.push((0.0, @leg.locate(point)), is_nearer)
  while queue.pop(is_nearer) is some((distance, triangle)) and distance < least {
    if not seen.add(triangle) { continue }

    // Rounding moves a place by under three quarters of a cell.
    corners = mesh.corners(triangle).map(corner => point.to(before[corner]))
    if @zoning.zones[triangle] == zone
        and way_inside(corners, @zoning.blur + 0.75) is some(offset) {
      if offset.length() < least { (best, least) = (point.moved(offset), offset.length()) }
    }

    for side in 3 * triangle..3 * triangle + 3 {
      gap = distance_to_segment(point, before[mesh.from(side)], before[mesh.to(side)])
      if mesh.twin(side) is some(twin) { queue.push((gap, twin / 3), is_nearer) }
    }
  }

  best
}

fn is_nearer(one: (F64, Int), other: (F64, Int)) -> Bool { one.0 < other.0 }

// Returns the nearest place to (0, 0) that's `depth` inside a triangle, or none if it's too thin.
fn way_inside(corners: [Vec2<F64>], depth: F64) -> Vec2<F64>? {
  [a, b, c] = corners else panic("a triangle has three corners")
  (at_a, at_b, at_c) = ((b - c).length(), (c - a).length(), (a - b).length())
  perimeter = at_a + at_b + at_c
  radius = (b - a).cross(c - a) / perimeter
  if not (radius > depth) { return none }

  // Such places make a smaller triangle, with the same center of its inscribed circle.
  center = (a.scale(at_a) + b.scale(at_b) + c.scale(at_c)).scale(1.0 / perimeter)
  inner = corners.map(corner => corner.mix(center, depth / radius))
  feet = List.filled_by(3, i => {
    (start, along) = (inner[i], inner[(i + 1) % 3] - inner[i])
    start + along.scale((-start.dot(along) / along.length_squared()).clamp(0.0, 1.0))
  })

  feet.min_by(foot => foot.length())
}

// Returns the zones that a path passes through, in order. It has to get more than `margin` cells
// into one, so touching it or running along its border doesn't count.
pub fn Chart.itinerary(self, path: [GridPoint], margin: F64) -> List<u32> {
  var passed = List<u32>()
  for span in @leg.spans(path) {
    zone = @zoning.zones[span.triangle]
    if passed.last() == zone { continue }

    // A span's middle is at least half as far inside its triangle as any other place on it.
    middle = weighted_mean([span.from, span.to], [1, 1])
    if not @is_on_border(middle, span.triangle, margin) { passed.push(zone) }
  }

  passed
}

// Spreads out from the triangle that holds a point, across the sides that are within the margin.
fn Chart.is_on_border(self, point: GridPoint, triangle: Int, margin: F64) -> Bool {
  Leg { mesh, before, .. } = @leg
  var reached: List<Int> = [triangle], searched = 0
  while reached.get(searched) is some(next) {
    searched += 1
    for side in 3 * next..3 * next + 3 {
      (from, to) = (before[mesh.from(side)], before[mesh.to(side)])
      if distance_to_segment(point, from, to) > margin { continue }
      if mesh.is_border(side) { return true }
      if mesh.twin(side) is some(twin) { reached.push_unique(twin / 3) }
    }
  }

  false
}
