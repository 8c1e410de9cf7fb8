// Moves points and paths through all of a warp's stages, in one direction. They're all on the grid.

import ./grid { Grid, GridPoint }
import ./leg { Leg }
import ./shapes { Share }
import ./stage { Stage }
import ./straighten { straighten, straighten_where }
import ./terms/carrying { is_lighter }
import ./zones { Chart, Zoning, keep_in_zone }

// Rounding to the grid leaves kinks of up to this many cells in a path. They're straightened after
// each stage, since along a border, each would cross more triangles in the next, and so multiply.
const slack = 2.0

// A line that's within this share of the frame's longer side of a border is on it. That's well over
// what rounding moves it by, and is under a hair until the ground is squeezed a thousandfold.
const border_margin = 1e-9

// The way there leads from the ground to the cartogram.
pub type Way = there | back

pub data Route {
  way: Way,
  grid: Grid,
  stages: [Stage],
  ground: read Zoning,
  cartogram: read Zoning,
}

pub fn Route.move_point(self, start: GridPoint) -> GridPoint {
  var at = start
  for index in 0..@stages.size { at = @leg(index).carry(at) }
  @settle(start, at)
}

// Each edge is moved alone, so its points don't depend on what else lists it.
pub fn Route.move_path(self, path: [GridPoint], leeway: Share) -> List<GridPoint> {
  var moved = List<GridPoint>()
  for i in 1..path.size { moved.append(@move_edge(path[i - 1], path[i], leeway)) }
  moved.dedup()
  moved
}

// Straightening and lightening can depend on the direction, so an edge is always worked out from
// its lower end.
fn Route.move_edge(self, from: GridPoint, to: GridPoint, leeway: Share) -> List<GridPoint> {
  if (from.x, from.y) <= (to.x, to.y) { return @lighten(@trace_edge(from, to), leeway) }
  @lighten(@trace_edge(to, from), leeway).reversed()
}

// An edge gets the same points whichever way it runs.
pub proof fn edges_run_either_way(route: Route, a: GridPoint, b: GridPoint, leeway: Share) {
  require a != b
  claim route.move_edge(a, b, leeway) == route.move_edge(b, a, leeway).reversed()
}

// A leeway only leaves points out of an edge, and none that's farther off than it allows.
pub proof fn edges_stay_near(route: Route, a: GridPoint, b: GridPoint, leeway: Share) {
  require (a.x, a.y) <= (b.x, b.y)
  claim route.move_edge(a, b, 0.0) == route.trace_edge(a, b)
  claim if route.move_edge(a, b, leeway) returns light {
    full = route.trace_edge(a, b)
    light == full or is_lighter(light, full, leeway * route.grid.longer_side())
  }
}

fn Route.trace_edge(self, from: GridPoint, to: GridPoint) -> List<GridPoint> {
  var path: List<GridPoint> = [from, to]
  for index in 0..@stages.size { path = straighten(@leg(index).carry_path(path), slack) }
  path[0] = @settle(from, path[0])
  path[path.size - 1] = @settle(to, path[path.size - 1])
  path
}

// Leaves out most of the points that an edge got. The leeway alone would let a shortcut clip a
// region or miss one, so each also has to pass through the same zones as the points it replaces.
fn Route.lighten(self, take path: List<GridPoint>, leeway: Share) -> List<GridPoint> {
  claim result == path or is_lighter(result, path, leeway * @grid.longer_side())

  if leeway == 0.0 or path.size <= 2 { return path }

  (chart, margin) = (@destination(), border_margin * @grid.longer_side())
  straighten_where(path, leeway * @grid.longer_side(), run => {
    // A shortcut with no length would merge its ends, which may be the caller's own points.
    shortcut = [run[0], run[run.size - 1]]
    shortcut[0] != shortcut[1] and chart.itinerary(shortcut, margin) == chart.itinerary(run, margin)
  })
}

// Returns where a point comes to rest, given where it started and where the last leg left it.
// It's inline so that carrying one point needn't build the route in memory.
inline fn Route.settle(self, start: GridPoint, end: GridPoint) -> GridPoint {
  if @stages.is_empty() { end } else { keep_in_zone(@origin(), start, @destination(), end) }
}

// The way back goes through the stages from last to first.
fn Route.leg(self, index: Int) -> Leg {
  match @way {
    :there => @stages[index].forward()
    :back => @stages[@stages.size - 1 - index].backward()
  }
}

fn Route.origin(self) -> Chart {
  if @way == :there { @ground_chart() } else { @cartogram_chart() }
}

fn Route.destination(self) -> Chart {
  if @way == :there { @cartogram_chart() } else { @ground_chart() }
}

fn Route.ground_chart(self) -> Chart { Chart { leg: @stages[0].forward(), zoning: @ground } }

fn Route.cartogram_chart(self) -> Chart {
  Chart { leg: @stages[@stages.size - 1].backward(), zoning: @cartogram }
}
