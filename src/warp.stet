// Remembers how the whole frame moved, so that any point can be moved the same way.

import ./borders { Borders }
import ./grid { Grid, GridPoint, turn, weighted_mean }
import ./mesh { Mesh }
import ./shapes { Frame, Point }
import ./step { is_unfolded }
import ./terms/rounds { Round }

// One triangle in this many is kept as a place to start a walk from.
const landmark_spacing = 8

// One round of steps, which took the mesh's points to `moved`, and each triangle evenly with them.
// The landmarks are triangles, sorted by place.
pub type Stage {
  pub readonly mesh: Mesh,
  pub readonly moved: List<GridPoint>,
  landmarks: List<Int>,
  pub readonly round: ProofOnly<Round>,
}
  claim is_unfolded(@mesh, @moved)

pub type Warp { frame: Frame, grid: Grid, stages: List<Stage>, finish: ProofOnly<Borders> }

// These aren't methods, since a Warp's methods are the caller's too.
pub spec fn final_borders(warp: Warp) -> Borders { warp.finish }
pub spec fn stages_of(warp: Warp) -> [Stage] { warp.stages }

pub fn Stage.new(take mesh: Mesh, take moved: List<GridPoint>, round: ProofOnly<Round>) -> Stage {
  proved require is_unfolded(mesh, moved)

  count = mesh.triangle_count().ceil_div(landmark_spacing)
  var landmarks = List.filled_by(count, i => i * landmark_spacing)
  landmarks.sort_by_int(triangle => place(mesh, triangle))
  Stage { mesh, moved, landmarks, round }
}

fn place(mesh: Mesh, triangle: Int) -> Int { mesh.points[mesh.from(3 * triangle)].z_order() }

fn Stage.carry(self, point: GridPoint) -> GridPoint {
  key = point.z_order()
  after = @landmarks.partition_point(triangle => place(@mesh, triangle) <= key)
  [i, j, k] = @mesh.corners(@mesh.locate(point, @landmarks[max(after - 1, 0)]))
  (a, b, c) = (@mesh.points[i], @mesh.points[j], @mesh.points[k])
  weights = [turn(point, b, c), turn(a, point, c), turn(a, b, point)]
  weighted_mean([@moved[i], @moved[j], @moved[k]], weights)
}

pub fn through(
  frame: Frame,
  grid: Grid,
  take stages: List<Stage>,
  finish: ProofOnly<Borders>,
) -> Warp {
  Warp { frame, grid, stages, finish }
}

// Returns where a point of the original map ended up, or none if it isn't in the frame.
pub fn Warp.carry(self, point: Point) -> Point? {
  claim (result is none) == not @frame.has(point)

  if not @frame.has(point) { return none }
  var at = @grid.nearest(point)
  for stage in @stages { at = stage.carry(at) }
  @grid.point(at)
}
