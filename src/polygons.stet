// Carries a polygon ring by ring, and works out its area and whether a ring has turned round.

import ./direction { direction }
import ./grid { GridPoint }
import ./route { Route }
import ./shapes { CarriedPolygon, CarryProblem, Frame, Point, Polygon, Share }
import ./signed_area { twice_signed_area }
import ./terms/area { shoelace }
import ./terms/carrying { is_turned }

pub fn move_polygon(route: Route, frame: Frame, polygon: Polygon, leeway: Share) -> CarriedPolygon
    fails CarryProblem {
  // The area is that of the rings that come back.
  claim if succeeds {
    outer = move_ring(route, polygon.outline, leeway)
    inner = polygon.holes.map(hole => move_ring(route, hole, leeway))
    enclosed = shoelace(outer).abs() - inner.sum(hole => shoelace(hole).abs())
    identical(result.polygon.outline, route.grid.points(outer))
      and identical(result.polygon.holes, inner.map(hole => route.grid.points(hole)))
      and identical(result.area, route.grid.area(F64(enclosed) / 2.0))
  }

  // It says that a ring has turned round just when one of those has.
  claim if succeeds {
    result.has_turned_ring
      == (is_turned(polygon.outline, move_ring(route, polygon.outline, leeway))
        or any hole in polygon.holes { is_turned(hole, move_ring(route, hole, leeway)) })
  }

  check_ring(polygon.outline, frame)
  for hole in polygon.holes { check_ring(hole, frame) }

  outline = move_ring(route, polygon.outline, leeway)
  holes = polygon.holes.map(hole => move_ring(route, hole, leeway))
  doubled = twice_signed_area(outline, at => at).abs()
    - holes.sum(hole => twice_signed_area(hole, at => at).abs())
  CarriedPolygon {
    polygon: Polygon {
      outline: route.grid.points(outline),
      holes: holes.map(hole => route.grid.points(hole)),
    },
    area: route.grid.area(F64(doubled) / 2.0),
    has_turned_ring: has_turned(polygon.outline, outline)
      or any i, hole in polygon.holes { has_turned(hole, holes[i]) },
  }
}

fn has_turned(given: [Point], carried: [GridPoint]) -> Bool {
  claim result == is_turned(given, carried)

  direction(given) * twice_signed_area(carried, at => at).sign() < 0
}

fn check_ring(ring: [Point], frame: Frame) fails CarryProblem {
  for point in ring {
    if not point.is_finite() { fail :not_finite(point) }
    if not frame.has(point) { fail :outside_frame(point) }
  }
}

fn move_ring(route: Route, ring: [Point], leeway: Share) -> List<GridPoint> {
  corners = ring.map(point => route.grid.nearest(point))
  first = corners.first() else return []
  var moved = route.move_path(corners + [first], leeway)

  // That has come back to its start, unless it shrank to one point.
  if moved.size > 1 { _ = moved.pop() }
  if corners.size > 1 and corners.last() == first { moved.push(moved[0]) }
  moved
}
