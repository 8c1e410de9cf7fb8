// Carries things through a map's warp, in whichever way a test asks for.

import cartogram { CarriedPolygon, Cartogram, Point, Polygon, Share }

pub type Way = there | back

pub fn Way.opposite(self) -> Way {
  if self == :there { :back } else { :there }
}

// This is for a point that's in the frame.
pub fn carry(map: Cartogram, point: Point, way: Way = :there) -> Point {
  moved = match way {
    :there => map.warp.carry(point)
    :back => map.warp.carry_back(point)
  }

  moved else panic("it's in the frame")
}

pub fn carry_line(
  map: Cartogram,
  line: [Point],
  way: Way,
  leeway: Share = 0.0,
) -> List<List<Point>> {
  match way {
    :there => map.warp.carry_line(line, leeway)
    :back => map.warp.carry_line_back(line, leeway)
  }
}

pub fn carry_polygon(map: Cartogram, polygon: Polygon, way: Way, leeway: Share) -> CarriedPolygon {
  match way {
    :there => map.warp.carry_polygon(polygon, leeway)
    :back => map.warp.carry_polygon_back(polygon, leeway)
  }
}

// Expects a line to have come back in one piece, and returns that.
pub fn only(pieces: [List<Point>]) -> List<Point> {
  expect pieces.size == 1
  pieces[0]
}

// Returns the points of a ring from one of them to a later one.
pub fn run(points: [Point], from: Point, to: Point) -> List<Point> {
  (start, end) = (points.find(from), points.find(to))
  copy points[(start else panic("it's a corner"))..=(end else panic("it's a corner"))]
}
