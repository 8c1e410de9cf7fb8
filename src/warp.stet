// The calls that carry a point, a line or a polygon the same way that the map moved, or back.

import ./borders { Borders }
import ./clip { clip }
import ./grid { Grid }
import ./polygons { move_polygon }
import ./route { Route, Way }
import ./shapes { CarriedPolygon, CarryProblem, Frame, Point, Polygon, Share }
import ./stage { Stage, Timeline }
import ./terms/carrying { is_corner, is_finite_line, is_inside }
import ./zones { Zoning }

pub type Warp {
  frame: Frame,
  grid: Grid,
  timeline: Timeline,
  cartogram: Zoning,
  finish: ProofOnly<Borders>,
}

// These aren't methods, since a Warp's methods are the caller's too.
pub spec fn final_borders(warp: Warp) -> Borders { warp.finish }
pub spec fn stages_of(warp: Warp) -> [Stage] { warp.timeline.stages }

pub fn through(frame: Frame, grid: Grid, take timeline: Timeline, finish: Borders) -> Warp {
  cartogram = timeline.cartogram(finish.rings)
  Warp { frame, grid, timeline, cartogram, finish: proof_only(finish) }
}

// Returns where a point of the original map ended up, or none if it isn't in the frame.
pub fn Warp.carry(self, point: Point) -> Point? {
  claim (result is none) == not @frame.has(point)

  @move_point(point, :there)
}

// Returns where a point of the cartogram came from, or none if it isn't in the frame.
pub fn Warp.carry_back(self, point: Point) -> Point? {
  claim (result is none) == not @frame.has(point)

  @move_point(point, :back)
}

// Returns where a line of the original map ended up, with points added where the warp bends it.
// It's cut at the frame's sides, and these are the pieces that are inside, in order.
//
// With a leeway, which is a share of the frame's longer side, most of the added points are left
// out. The line strays by no more than that, and still passes through the same regions.
pub fn Warp.carry_line(self, line: [Point], leeway: Share = 0.0) -> List<List<Point>>
    fails CarryProblem {
  claim succeeds == is_finite_line(line)
  claim if succeeds {
    every piece in result { piece.size >= 2 }
  }

  @move_line(line, :there, leeway)
}

// Returns where a line on the cartogram came from, in pieces as for `carry_line`. The leeway is
// measured on the ground.
pub fn Warp.carry_line_back(self, line: [Point], leeway: Share = 0.0) -> List<List<Point>>
    fails CarryProblem {
  claim succeeds == is_finite_line(line)
  claim if succeeds {
    every piece in result { piece.size >= 2 }
  }

  @move_line(line, :back, leeway)
}

// Returns where a polygon of the original map ended up, and its area there. Each ring is carried as
// a line, and keeps its starting corner and whether it repeats its first point. A thin one may turn
// round, and then the result says so.
pub fn Warp.carry_polygon(self, polygon: Polygon, leeway: Share = 0.0) -> CarriedPolygon
    fails CarryProblem {
  claim succeeds == is_inside(polygon, @frame)
  claim if fails :outside_frame(at) { is_corner(at, polygon) and not @frame.has(at) }
  claim if succeeds { result.polygon.holes.size == polygon.holes.size }

  move_polygon(@route(:there), @frame, polygon, leeway)
}

// Returns where a polygon on the cartogram came from, and its area on the ground.
pub fn Warp.carry_polygon_back(self, polygon: Polygon, leeway: Share = 0.0) -> CarriedPolygon
    fails CarryProblem {
  claim succeeds == is_inside(polygon, @frame)
  claim if fails :outside_frame(at) { is_corner(at, polygon) and not @frame.has(at) }
  claim if succeeds { result.polygon.holes.size == polygon.holes.size }

  move_polygon(@route(:back), @frame, polygon, leeway)
}

fn Warp.move_point(self, point: Point, way: Way) -> Point? {
  if not @frame.has(point) { return none }
  @grid.point(@route(way).move_point(@grid.nearest(point)))
}

fn Warp.move_line(self, line: [Point], way: Way, leeway: Share) -> List<List<Point>>
    fails CarryProblem {
  for point in line {
    if not point.is_finite() { fail :not_finite(point) }
  }

  var pieces = List<List<Point>>()
  for part in clip(line, @frame) {
    path = @route(way).move_path(part.map(point => @grid.nearest(point)), leeway)
    if path.size > 1 { pieces.push(@grid.points(path)) }
  }

  pieces
}

fn Warp.route(self, way: Way) -> Route {
  Route {
    way,
    grid: @grid,
    stages: @timeline.stages,
    ground: @timeline.ground,
    cartogram: @cartogram,
  }
}
