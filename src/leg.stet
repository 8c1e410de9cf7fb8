// Moves things through one stage of a warp, in one direction.

import ./grid { GridPoint, turn, weighted_mean }
import ./mesh { Mesh }

// One triangle in this many is kept as a place to start a walk from.
const landmark_spacing = 8

// The mesh's points go from `before` to `after`, and each triangle goes evenly with them. The
// triangles cover the frame exactly once at both ends, so the way back is a leg too.
pub data Leg { mesh: read Mesh, before: [GridPoint], after: [GridPoint], landmarks: [u32] }

// Returns some of the triangles, sorted by where they'd be if the mesh's points were at `points`.
pub fn landmarks(mesh: Mesh, points: [GridPoint]) -> List<u32> {
  count = mesh.triangle_count().ceil_div(landmark_spacing)
  var triangles = List.filled_by(count, i => u32(i * landmark_spacing))
  triangles.sort_by_int(triangle => place(mesh, triangle, points))
  triangles
}

fn place(mesh: Mesh, triangle: Int, points: [GridPoint]) -> Int {
  points[mesh.from(3 * triangle)].z_order()
}

pub fn Leg.carry(self, point: GridPoint) -> GridPoint { @carry_in(@locate(point), point) }

fn Leg.locate(self, point: GridPoint) -> Int {
  key = point.z_order()
  passed = @landmarks.partition_point(triangle => place(@mesh, triangle, @before) <= key)
  @mesh.locate(point, @landmarks[max(passed - 1, 0)], @before)
}

// A point that several triangles hold gets the same answer from each.
fn Leg.carry_in(self, triangle: Int, point: GridPoint) -> GridPoint {
  [i, j, k] = @mesh.corners(triangle)
  (a, b, c) = (@before[i], @before[j], @before[k])
  weights = [turn(point, b, c), turn(a, point, c), turn(a, b, point)]
  weighted_mean([@after[i], @after[j], @after[k]], weights)
}
