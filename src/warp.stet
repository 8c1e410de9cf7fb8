// Remembers how the whole frame moved, so that any point can be moved the same way, or back.

import ./borders { Borders }
import ./clip { clip }
import ./grid { Grid, GridPoint, turn }
import ./leg { Leg, landmarks }
import ./mesh { Mesh }
import ./shapes { CarriedPolygon, CarryProblem, Frame, Point, Polygon }
import ./step { is_unfolded }
import ./straighten { straighten }
import ./terms/area { shoelace }
import ./terms/carrying { is_corner, is_finite_line, is_inside }
import ./terms/rounds { Round }

// Rounding to the grid leaves kinks of up to this many cells in a path. They're straightened after
// each stage, since along a border, each would cross more triangles in the next, and so multiply.
const slack = 2.0

// The way there leads from the ground to the cartogram.
type Way = there | back

// One round of steps, which took the mesh's points to `moved`, and each triangle evenly with them.
pub type Stage {
  pub readonly mesh: Mesh,
  pub readonly moved: List<GridPoint>,
  landmarks: List<u32>,
  moved_landmarks: List<u32>,
  pub readonly round: ProofOnly<Round>,
}
  claim is_unfolded(@mesh, @moved)

pub type Warp { frame: Frame, grid: Grid, stages: List<Stage>, finish: ProofOnly<Borders> }

// These aren't methods, since a Warp's methods are the caller's too.
pub spec fn final_borders(warp: Warp) -> Borders { warp.finish }
pub spec fn stages_of(warp: Warp) -> [Stage] { warp.stages }

pub fn Stage.new(take mesh: Mesh, take moved: List<GridPoint>, round: ProofOnly<Round>) -> Stage {
  proved require is_unfolded(mesh, moved)

  (before, after) = (landmarks(mesh, mesh.points), landmarks(mesh, moved))
  Stage { mesh, moved, landmarks: before, moved_landmarks: after, round }
}

fn Stage.leg(self, way: Way) -> Leg {
  match way {
    :there => Leg { mesh: @mesh, before: @mesh.points, after: @moved, landmarks: @landmarks }
    :back => Leg { mesh: @mesh, before: @moved, after: @mesh.points, landmarks: @moved_landmarks }
  }
}

pub fn through(
  frame: Frame,
  grid: Grid,
  take stages: List<Stage>,
  finish: ProofOnly<Borders>,
) -> Warp {
  Warp { frame, grid, stages, finish }
}

// Returns where a point of the original map ended up, or none if it isn't in the frame.
pub fn Warp.carry(self, point: Point) -> Point? {
  claim (result is none) == not @frame.has(point)

  @move_point(point, :there)
}

// Returns where a point of the cartogram came from, or none if it isn't in the frame.
pub fn Warp.carry_back(self, point: Point) -> Point? {
  claim (result is none) == not @frame.has(point)

  @move_point(point, :back)
}

// Returns where a line of the original map ended up, with points added where the warp bends it.
// It's cut at the frame's sides, and these are the pieces that are inside, in order.
pub fn Warp.carry_line(self, line: [Point]) -> List<List<Point>> fails CarryProblem {
  claim succeeds == is_finite_line(line)
  claim if succeeds {
    every piece in result { piece.size >= 2 }
  }

  @move_line(line, :there)
}

// Returns where a line on the cartogram came from, in pieces as for `carry_line`.
pub fn Warp.carry_line_back(self, line: [Point]) -> List<List<Point>> fails CarryProblem {
  claim succeeds == is_finite_line(line)
  claim if succeeds {
    every piece in result { piece.size >= 2 }
  }

  @move_line(line, :back)
}

// Returns where a polygon of the original map ended up, and its area there. Each ring is carried as
// a line, and keeps its direction, its starting corner and whether it repeats its first point.
pub fn Warp.carry_polygon(self, polygon: Polygon) -> CarriedPolygon fails CarryProblem {
  claim succeeds == is_inside(polygon, @frame)
  claim if fails :outside_frame(at) { is_corner(at, polygon) and not @frame.has(at) }
  claim if succeeds { result.polygon.holes.size == polygon.holes.size }

  @move_polygon(polygon, :there)
}

// Returns where a polygon on the cartogram came from, and its area on the ground.
pub fn Warp.carry_polygon_back(self, polygon: Polygon) -> CarriedPolygon fails CarryProblem {
  claim succeeds == is_inside(polygon, @frame)
  claim if fails :outside_frame(at) { is_corner(at, polygon) and not @frame.has(at) }
  claim if succeeds { result.polygon.holes.size == polygon.holes.size }

  @move_polygon(polygon, :back)
}

fn Warp.move_point(self, point: Point, way: Way) -> Point? {
  if not @frame.has(point) { return none }
  var at = @grid.nearest(point)
  for index in 0..@stages.size { at = @leg(index, way).carry(at) }
  @grid.point(at)
}

fn Warp.move_line(self, line: [Point], way: Way) -> List<List<Point>> fails CarryProblem {
  for point in line {
    if not point.is_finite() { fail :not_finite(point) }
  }

  var pieces = List<List<Point>>()
  for part in clip(line, @frame) {
    path = @move_path(part.map(point => @grid.nearest(point)), way)
    if path.size > 1 { pieces.push(@draw(path)) }
  }

  pieces
}

fn Warp.move_polygon(self, polygon: Polygon, way: Way) -> CarriedPolygon fails CarryProblem {
  // The area is that of the rings that come back.
  claim if succeeds {
    outer = @move_ring(polygon.outline, way)
    inner = polygon.holes.map(hole => @move_ring(hole, way))
    enclosed = shoelace(outer).abs() - inner.sum(hole => shoelace(hole).abs())
    identical(result.polygon.outline, @draw(outer))
      and identical(result.polygon.holes, inner.map(hole => @draw(hole)))
      and identical(result.area, @grid.area(F64(enclosed) / 2.0))
  }

  check_ring(polygon.outline, @frame)
  for hole in polygon.holes { check_ring(hole, @frame) }

  outline = @move_ring(polygon.outline, way)
  holes = polygon.holes.map(hole => @move_ring(hole, way))
  doubled = twice_area(outline) - holes.sum(hole => twice_area(hole))
  CarriedPolygon {
    polygon: Polygon { outline: @draw(outline), holes: holes.map(hole => @draw(hole)) },
    area: @grid.area(F64(doubled) / 2.0),
  }
}

fn check_ring(ring: [Point], frame: Frame) fails CarryProblem {
  for point in ring {
    if not point.is_finite() { fail :not_finite(point) }
    if not frame.has(point) { fail :outside_frame(point) }
  }
}

fn Warp.move_ring(self, ring: [Point], way: Way) -> List<GridPoint> {
  corners = ring.map(point => @grid.nearest(point))
  first = corners.first() else return []
  var moved = @move_path(corners + [first], way)

  // That has come back to its start, unless it shrank to one point.
  if moved.size > 1 { _ = moved.pop() }
  if corners.size > 1 and corners.last() == first { moved.push(moved[0]) }
  moved
}

fn twice_area(ring: [GridPoint]) -> i128 {
  claim result == shoelace(ring).abs()

  var total: i128 = 0
  for i in 2..ring.size {
    invariant total == shoelace(ring.first_items(i))

    total += turn(ring[0], ring[i - 1], ring[i])
  }

  total.abs()
}

fn Warp.draw(self, path: [GridPoint]) -> List<Point> { path.map(at => @grid.point(at)) }

// Each edge is moved alone, so its points don't depend on what else lists it.
fn Warp.move_path(self, path: [GridPoint], way: Way) -> List<GridPoint> {
  var moved = List<GridPoint>()
  for i in 1..path.size { moved.append(@move_edge(path[i - 1], path[i], way)) }
  moved.dedup()
  moved
}

// Straightening can depend on the direction, so an edge is always worked out from its lower end.
fn Warp.move_edge(self, from: GridPoint, to: GridPoint, way: Way) -> List<GridPoint> {
  if (from.x, from.y) <= (to.x, to.y) { return @trace_edge(from, to, way) }
  @trace_edge(to, from, way).reversed()
}

// An edge gets the same points whichever way it runs.
pub proof fn edges_run_either_way(warp: Warp, a: GridPoint, b: GridPoint, way: Way) {
  require a != b
  claim warp.move_edge(a, b, way) == warp.move_edge(b, a, way).reversed()
}

fn Warp.trace_edge(self, from: GridPoint, to: GridPoint, way: Way) -> List<GridPoint> {
  var path: List<GridPoint> = [from, to]
  for index in 0..@stages.size { path = straighten(@leg(index, way).carry_path(path), slack) }
  path
}

// The way back goes through the stages from last to first.
fn Warp.leg(self, index: Int, way: Way) -> Leg {
  @stages[if way == :there { index } else { @stages.size - 1 - index }].leg(way)
}
