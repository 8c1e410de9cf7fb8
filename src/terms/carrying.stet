// What claims mean by the rules for carried lines and polygons.

import ../direction { direction }
import ../grid { GridPoint }
import ../nearby { distance_to_segment }
import ../shapes { Frame, Point, Polygon }
import ./area { shoelace }

pub spec fn is_finite_line(line: [Point]) -> Bool {
  every point in line { point.x.is_finite() and point.y.is_finite() }
}

spec fn is_ring_inside(ring: [Point], frame: Frame) -> Bool {
  is_finite_line(ring) and every point in ring { frame.has(point) }
}

pub spec fn is_inside(polygon: Polygon, frame: Frame) -> Bool {
  is_ring_inside(polygon.outline, frame)
    and every hole in polygon.holes { is_ring_inside(hole, frame) }
}

pub spec fn is_corner(point: Point, polygon: Polygon) -> Bool {
  is_listed(point, polygon.outline) or any hole in polygon.holes { is_listed(point, hole) }
}

spec fn is_listed(point: Point, ring: [Point]) -> Bool {
  any other in ring { identical(other, point) }
}

// One ring runs clockwise and the other counterclockwise. A ring with no area runs neither way.
pub spec fn is_turned(given: [Point], carried: [GridPoint]) -> Bool {
  (direction(given) > 0 and shoelace(carried) < 0)
    or (direction(given) < 0 and shoelace(carried) > 0)
}

// `light` is `full` with the same ends, less some points. Each of those is within `reach` cells of
// the edge that replaces it.
pub spec fn is_lighter(light: [GridPoint], full: [GridPoint], reach: F64) -> Bool {
  if light.size < 2 { return light == full }
  light.last() == full.last() and any from in 0..full.size - 1 {
    is_lighter(light[..light.size - 1], full[..=from], reach)
      and is_near_shortcut(full, from, full.size - 1, reach)
  }
}

pub spec fn is_near_shortcut(path: [GridPoint], from: Int, to: Int, reach: F64) -> Bool {
  0 <= from < to < path.size
    and every i in from + 1..to { distance_to_segment(path[i], path[from], path[to]) <= reach }
}
