// What claims mean by the rules for carried lines and polygons.

import ../shapes { Frame, Point, Polygon }

pub spec fn is_finite_line(line: [Point]) -> Bool {
  every point in line { point.x.is_finite() and point.y.is_finite() }
}

spec fn is_ring_inside(ring: [Point], frame: Frame) -> Bool {
  is_finite_line(ring) and every point in ring { frame.has(point) }
}

pub spec fn is_inside(polygon: Polygon, frame: Frame) -> Bool {
  is_ring_inside(polygon.outline, frame)
    and every hole in polygon.holes { is_ring_inside(hole, frame) }
}

pub spec fn is_corner(point: Point, polygon: Polygon) -> Bool {
  is_listed(point, polygon.outline) or any hole in polygon.holes { is_listed(point, hole) }
}

spec fn is_listed(point: Point, ring: [Point]) -> Bool {
  any other in ring { identical(other, point) }
}
