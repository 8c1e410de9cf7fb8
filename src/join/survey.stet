// Tells a real overlap from a sliver, by measuring the rings as the caller gave them. Snapped rings
// can't tell, since snapping may widen a sliver.

import ../borders { Borders }
import ../grid { GridPoint, turn }
import ../nearby { distance_to_segment }

// Rounding both sides of a sliver to the grid can make it nearly this many cells thicker.
const rounding = 1.5

// Two regions that both claim the ground near a point. They're the same if its own rings disagree.
pub data Clash { one: Int, other: Int, near: GridPoint }

// Each region's rings. An overlap that's no thicker than `reach` is a sliver.
pub type Survey { regions: List<List<Trail>>, pub readonly reach: F64 }

// A ring that ends at its start and runs counterclockwise, with its length up to each point.
data Trail { points: List<GridPoint>, lengths: List<F64>, is_hole: Bool }

pub fn Survey.new(given: Borders, reach: F64) -> Survey {
  var regions = List<List<Trail>>.filled(given.region_count, [])
  for ring in given.rings {
    first = ring.corners.first() else continue
    var points: List<GridPoint> = (ring.corners + [first]).map(corner => given.points[corner])
    if ring.is_region_on_left == ring.is_hole { points.reverse() }

    var lengths: List<F64> = [0.0]
    for i in 1..points.size {
      lengths.push(lengths[i - 1] + points[i - 1].distance(points[i]))
    }

    regions[ring.region].push(Trail { points, lengths, is_hole: ring.is_hole })
  }

  Survey { regions, reach }
}

fn Survey.limit(self) -> F64 { @reach + rounding }

// Says whether two edges cut across each other. In a sliver, one ends within reach of the other.
pub fn Survey.is_clear_crossing(
  self,
  one: (GridPoint, GridPoint),
  other: (GridPoint, GridPoint),
) -> Bool {
  [(one, other), (other, one)].all((((a, b), (c, d))) => {
    turn(a, b, c).sign() * turn(a, b, d).sign() < 0
      and min(distance_to_segment(c, a, b), distance_to_segment(d, a, b)) > @limit()
  })
}

// Returns the clash that a point is in, if it's among these regions and is more than a sliver. Its
// thickness there is the sum of the point's distances from its two sides.
pub fn Survey.clash_at(self, point: GridPoint, regions: [Int]) -> Clash? {
  var deepest: (Int, F64)? = none
  for region in regions {
    var layers = 0, is_twisted = false, depth = F64.infinity()
    for trail in @regions[region] {
      (winding, clearance) = trail.look_from(point, @limit())
      layers += if trail.is_hole { -winding } else { winding }
      is_twisted = is_twisted or winding is not 0..=1
      depth = min(depth, clearance)
    }

    if (is_twisted or layers is not 0..=1) and 2.0 * depth > @limit() {
      return Clash { one: region, other: region, near: point }
    }

    if layers < 1 { continue }
    if deepest is some((other, its_depth)) {
      if depth + its_depth > @limit() { return Clash { one: region, other, near: point } }
      if depth < its_depth { continue }
    }

    deepest = (region, depth)
  }

  none
}

// Returns how often a ring winds round a point, and how far off it is, if that's within `reach`.
fn Trail.look_from(self, point: GridPoint, reach: F64) -> (Int, F64) {
  var winding = 0, clearance = F64.infinity()
  var stretches: List<(Int, Int)> = [(0, @points.size - 1)]
  while stretches.pop() is some((from, to)) {
    (a, b) = (@points[from], @points[to])

    // A stretch that's too short to come near the point may as well be straight.
    is_far = point.distance(a) + point.distance(b) > @lengths[to] - @lengths[from] + 4.0 * reach
    if to - from > 1 and not is_far {
      stretches.extend([(from, (from + to) / 2), ((from + to) / 2, to)])
      continue
    }

    if a.y <= point.y < b.y and turn(a, b, point) > 0 { winding += 1 }
    if b.y <= point.y < a.y and turn(a, b, point) < 0 { winding -= 1 }
    if a != b { clearance = min(clearance, square_distance(point, a, b)) }
  }

  (winding, clearance)
}

// Measures to the side of an edge or beyond its ends, whichever is more. So a sliver is no thicker
// where it goes round a square corner.
fn square_distance(point: GridPoint, a: GridPoint, b: GridPoint) -> F64 {
  beyond = max(a.to(point).dot(b.to(a)), b.to(point).dot(a.to(b)))
  max(F64(turn(a, b, point)).abs(), beyond) / a.distance(b)
}
