// Remembers how the whole frame moved, so that any point can be moved the same way, or back.

import ./borders { Borders, Ring }
import ./clip { clip }
import ./direction { direction }
import ./grid { Grid, GridPoint }
import ./leg { Landmark, Leg, landmarks }
import ./mesh { Mesh }
import ./shapes { CarriedPolygon, CarryProblem, Frame, Point, Polygon, Share }
import ./signed_area { twice_signed_area }
import ./join/snap { least_reach }
import ./step { is_unfolded }
import ./straighten { straighten, straighten_where }
import ./terms/area { shoelace }
import ./terms/carrying { is_corner, is_finite_line, is_inside, is_lighter, is_turned }
import ./terms/rounds { Round }
import ./zones { Chart, zones_of }

// Rounding to the grid leaves kinks of up to this many cells in a path. They're straightened after
// each stage, since along a border, each would cross more triangles in the next, and so multiply.
const slack = 2.0

// A line that's within this share of the frame's longer side of a border is on it. That's well over
// what rounding moves it by, and is under a hair until the ground is squeezed a thousandfold.
const border_margin = 1e-9

// The first stage's borders were rounded to the grid as they were laid and split, so they may be
// this many cells from the caller's own.
const ground_margin = 4.0

// The way there leads from the ground to the cartogram.
type Way = there | back

// One round of steps, which took the mesh's points to `moved`, and each triangle evenly with them.
pub type Stage {
  pub readonly mesh: Mesh,
  pub readonly moved: List<GridPoint>,
  landmarks: List<Landmark>,
  moved_landmarks: List<Landmark>,
  pub readonly round: ProofOnly<Round>,
}
  claim is_unfolded(@mesh, @moved)

pub type Warp {
  frame: Frame,
  grid: Grid,
  stages: List<Stage>,
  // The zone of each triangle of the first stage, and of the last.
  ground_zones: List<u32>,
  cartogram_zones: List<u32>,
  finish: ProofOnly<Borders>,
}

// These aren't methods, since a Warp's methods are the caller's too.
pub spec fn final_borders(warp: Warp) -> Borders { warp.finish }
pub spec fn stages_of(warp: Warp) -> [Stage] { warp.stages }

pub fn Stage.new(take mesh: Mesh, take moved: List<GridPoint>, round: ProofOnly<Round>) -> Stage {
  proved require is_unfolded(mesh, moved)

  (before, after) = (landmarks(mesh, mesh.points), landmarks(mesh, moved))
  Stage { mesh, moved, landmarks: before, moved_landmarks: after, round }
}

fn Stage.leg(self, way: Way) -> Leg {
  match way {
    :there => Leg { mesh: @mesh, before: @mesh.points, after: @moved, landmarks: @landmarks }
    :back => Leg { mesh: @mesh, before: @moved, after: @mesh.points, landmarks: @moved_landmarks }
  }
}

pub fn through(
  frame: Frame,
  grid: Grid,
  take stages: List<Stage>,
  first_rings: [Ring],
  finish: Borders,
) -> Warp {
  ground_zones = stages.first().map(stage => zones_of(stage.mesh, first_rings)) else []
  cartogram_zones = stages.last().map(stage => zones_of(stage.mesh, finish.rings)) else []
  Warp { frame, grid, stages, ground_zones, cartogram_zones, finish: proof_only(finish) }
}

// Returns where a point of the original map ended up, or none if it isn't in the frame.
pub fn Warp.carry(self, point: Point) -> Point? {
  claim (result is none) == not @frame.has(point)

  @move_point(point, :there)
}

// Returns where a point of the cartogram came from, or none if it isn't in the frame.
pub fn Warp.carry_back(self, point: Point) -> Point? {
  claim (result is none) == not @frame.has(point)

  @move_point(point, :back)
}

// Returns where a line of the original map ended up, with points added where the warp bends it.
// It's cut at the frame's sides, and these are the pieces that are inside, in order.
//
// With a leeway, which is a share of the frame's longer side, most of the added points are left
// out. The line strays by no more than that, and still passes through the same regions.
pub fn Warp.carry_line(self, line: [Point], leeway: Share = 0.0) -> List<List<Point>>
    fails CarryProblem {
  claim succeeds == is_finite_line(line)
  claim if succeeds {
    every piece in result { piece.size >= 2 }
  }

  @move_line(line, :there, leeway)
}

// Returns where a line on the cartogram came from, in pieces as for `carry_line`. The leeway is
// measured on the ground.
pub fn Warp.carry_line_back(self, line: [Point], leeway: Share = 0.0) -> List<List<Point>>
    fails CarryProblem {
  claim succeeds == is_finite_line(line)
  claim if succeeds {
    every piece in result { piece.size >= 2 }
  }

  @move_line(line, :back, leeway)
}

// Returns where a polygon of the original map ended up, and its area there. Each ring is carried as
// a line, and keeps its starting corner and whether it repeats its first point. A thin one may turn
// round, and then the result says so.
pub fn Warp.carry_polygon(self, polygon: Polygon, leeway: Share = 0.0) -> CarriedPolygon
    fails CarryProblem {
  claim succeeds == is_inside(polygon, @frame)
  claim if fails :outside_frame(at) { is_corner(at, polygon) and not @frame.has(at) }
  claim if succeeds { result.polygon.holes.size == polygon.holes.size }

  @move_polygon(polygon, :there, leeway)
}

// Returns where a polygon on the cartogram came from, and its area on the ground.
pub fn Warp.carry_polygon_back(self, polygon: Polygon, leeway: Share = 0.0) -> CarriedPolygon
    fails CarryProblem {
  claim succeeds == is_inside(polygon, @frame)
  claim if fails :outside_frame(at) { is_corner(at, polygon) and not @frame.has(at) }
  claim if succeeds { result.polygon.holes.size == polygon.holes.size }

  @move_polygon(polygon, :back, leeway)
}

fn Warp.move_point(self, point: Point, way: Way) -> Point? {
  if not @frame.has(point) { return none }
  start = @grid.nearest(point)
  var at = start
  for index in 0..@stages.size { at = @leg(index, way).carry(at) }
  @grid.point(@keep_in_zone(start, at, way))
}

// Where the ground is squeezed, rounding can take a point across a border. This puts it back.
fn Warp.keep_in_zone(self, start: GridPoint, end: GridPoint, way: Way) -> GridPoint {
  if @stages.is_empty() { return end }

  // A point on a border has no zone to keep to, and so a region's corners stay its corners.
  zone = @origin(way, least_reach).zone_at(start) else return end
  margin = if way == :back { ground_margin } else { 0.0 }
  @destination(way, margin).nearest_in(zone, end) else end
}

fn Warp.move_line(self, line: [Point], way: Way, leeway: Share) -> List<List<Point>>
    fails CarryProblem {
  for point in line {
    if not point.is_finite() { fail :not_finite(point) }
  }

  var pieces = List<List<Point>>()
  for part in clip(line, @frame) {
    path = @move_path(part.map(point => @grid.nearest(point)), way, leeway)
    if path.size > 1 { pieces.push(@draw(path)) }
  }

  pieces
}

fn Warp.move_polygon(self, polygon: Polygon, way: Way, leeway: Share) -> CarriedPolygon
    fails CarryProblem {
  // The area is that of the rings that come back.
  claim if succeeds {
    outer = @move_ring(polygon.outline, way, leeway)
    inner = polygon.holes.map(hole => @move_ring(hole, way, leeway))
    enclosed = shoelace(outer).abs() - inner.sum(hole => shoelace(hole).abs())
    identical(result.polygon.outline, @draw(outer))
      and identical(result.polygon.holes, inner.map(hole => @draw(hole)))
      and identical(result.area, @grid.area(F64(enclosed) / 2.0))
  }

  // It says that a ring has turned round just when one of those has.
  claim if succeeds {
    result.has_turned_ring
      == (is_turned(polygon.outline, @move_ring(polygon.outline, way, leeway))
        or any hole in polygon.holes { is_turned(hole, @move_ring(hole, way, leeway)) })
  }

  check_ring(polygon.outline, @frame)
  for hole in polygon.holes { check_ring(hole, @frame) }

  outline = @move_ring(polygon.outline, way, leeway)
  holes = polygon.holes.map(hole => @move_ring(hole, way, leeway))
  doubled = twice_signed_area(outline, at => at).abs()
    - holes.sum(hole => twice_signed_area(hole, at => at).abs())
  CarriedPolygon {
    polygon: Polygon { outline: @draw(outline), holes: holes.map(hole => @draw(hole)) },
    area: @grid.area(F64(doubled) / 2.0),
    has_turned_ring: has_turned(polygon.outline, outline)
      or any i, hole in polygon.holes { has_turned(hole, holes[i]) },
  }
}

fn has_turned(given: [Point], carried: [GridPoint]) -> Bool {
  claim result == is_turned(given, carried)

  direction(given) * twice_signed_area(carried, at => at).sign() < 0
}

fn check_ring(ring: [Point], frame: Frame) fails CarryProblem {
  for point in ring {
    if not point.is_finite() { fail :not_finite(point) }
    if not frame.has(point) { fail :outside_frame(point) }
  }
}

fn Warp.move_ring(self, ring: [Point], way: Way, leeway: Share) -> List<GridPoint> {
  corners = ring.map(point => @grid.nearest(point))
  first = corners.first() else return []
  var moved = @move_path(corners + [first], way, leeway)

  // That has come back to its start, unless it shrank to one point.
  if moved.size > 1 { _ = moved.pop() }
  if corners.size > 1 and corners.last() == first { moved.push(moved[0]) }
  moved
}

fn Warp.draw(self, path: [GridPoint]) -> List<Point> { path.map(at => @grid.point(at)) }

// Each edge is moved alone, so its points don't depend on what else lists it.
fn Warp.move_path(self, path: [GridPoint], way: Way, leeway: Share) -> List<GridPoint> {
  var moved = List<GridPoint>()
  for i in 1..path.size { moved.append(@move_edge(path[i - 1], path[i], way, leeway)) }
  moved.dedup()
  moved
}

// Straightening and lightening can depend on the direction, so an edge is always worked out from
// its lower end.
fn Warp.move_edge(
  self,
  from: GridPoint,
  to: GridPoint,
  way: Way,
  leeway: Share,
) -> List<GridPoint> {
  if (from.x, from.y) <= (to.x, to.y) { return @lighten(@trace_edge(from, to, way), way, leeway) }
  @lighten(@trace_edge(to, from, way), way, leeway).reversed()
}

// An edge gets the same points whichever way it runs.
pub proof fn edges_run_either_way(warp: Warp, a: GridPoint, b: GridPoint, way: Way, leeway: Share) {
  require a != b
  claim warp.move_edge(a, b, way, leeway) == warp.move_edge(b, a, way, leeway).reversed()
}

// A leeway only leaves points out of an edge, and none that's farther off than it allows.
pub proof fn edges_stay_near(warp: Warp, a: GridPoint, b: GridPoint, way: Way, leeway: Share) {
  require (a.x, a.y) <= (b.x, b.y)
  claim warp.move_edge(a, b, way, 0.0) == warp.trace_edge(a, b, way)
  claim if warp.move_edge(a, b, way, leeway) returns light {
    full = warp.trace_edge(a, b, way)
    light == full or is_lighter(light, full, leeway * warp.grid.longer_side())
  }
}

fn Warp.trace_edge(self, from: GridPoint, to: GridPoint, way: Way) -> List<GridPoint> {
  var path: List<GridPoint> = [from, to]
  for index in 0..@stages.size { path = straighten(@leg(index, way).carry_path(path), slack) }
  path[0] = @keep_in_zone(from, path[0], way)
  path[path.size - 1] = @keep_in_zone(to, path[path.size - 1], way)
  path
}

// Leaves out most of the points that an edge got. The leeway alone would let a shortcut clip a
// region or miss one, so each also has to pass through the same zones as the points it replaces.
fn Warp.lighten(self, take path: List<GridPoint>, way: Way, leeway: Share) -> List<GridPoint> {
  claim result == path or is_lighter(result, path, leeway * @grid.longer_side())

  if leeway == 0.0 or path.size <= 2 { return path }

  chart = @destination(way, border_margin * @grid.longer_side())
  straighten_where(path, leeway * @grid.longer_side(), run => {
    // A shortcut with no length would merge its ends, which may be the caller's own points.
    shortcut = [run[0], run[run.size - 1]]
    shortcut[0] != shortcut[1] and chart.itinerary(shortcut) == chart.itinerary(run)
  })
}

// Returns the map that one way starts on.
fn Warp.origin(self, way: Way, margin: F64) -> Chart {
  match way {
    :there => Chart { leg: @leg(0, :there), zones: @ground_zones, margin }
    :back => Chart { leg: @leg(0, :back), zones: @cartogram_zones, margin }
  }
}

fn Warp.destination(self, way: Way, margin: F64) -> Chart {
  @origin(if way == :there { :back } else { :there }, margin)
}

// The way back goes through the stages from last to first.
fn Warp.leg(self, index: Int, way: Way) -> Leg {
  @stages[if way == :there { index } else { @stages.size - 1 - index }].leg(way)
}
