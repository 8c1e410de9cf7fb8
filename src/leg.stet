// Moves things through one stage of a warp, in one direction.

import ./grid { GridPoint, turn, weighted_mean }
import ./mesh { Mesh }

// One triangle in this many is kept as a place to start a walk from.
const landmark_spacing = 8

// The mesh's points go from `before` to `after`, and each triangle goes evenly with them. The
// triangles cover the frame exactly once at both ends, so the way back is a leg too.
pub data Leg { mesh: read Mesh, before: [GridPoint], after: [GridPoint], landmarks: [Landmark] }

// A triangle, and the z-order of its first corner.
pub data Landmark { triangle: Int, place: Int }

// The part of a path's edge that's in one triangle. It may have no length.
pub data Span { triangle: Int, from: GridPoint, to: GridPoint }

// Where a path gets to in a triangle: one of its own points, or the side that it leaves by, with
// the ends of the edge that does so.
type Stop = exit(Int, GridPoint, GridPoint) | own(GridPoint)

// Returns some of the triangles, sorted by where they'd be if the mesh's points were at `points`.
pub fn landmarks(mesh: Mesh, points: [GridPoint]) -> List<Landmark> {
  var all = List.filled_by(mesh.triangle_count().ceil_div(landmark_spacing), i => {
    triangle = i * landmark_spacing
    Landmark { triangle, place: points[mesh.from(3 * triangle)].z_order() }
  })

  all.sort_by_int(landmark => landmark.place)
  all
}

pub fn Leg.carry(self, point: GridPoint) -> GridPoint { @carry_in(@locate(point), point) }

// Returns where a path goes. It can only bend where it passes from one triangle to another, so it
// gets a point at each of those places. Points may repeat.
pub fn Leg.carry_path(self, path: [GridPoint]) -> List<GridPoint> {
  require not path.is_empty()

  first = @locate(path[0])
  var carried: List<GridPoint> = [@carry_in(first, path[0])]
  @walk(path, first, (triangle, stop) => {
    carried.push(match stop {
      :exit(side, a, b) => @crossing(side, a, b, @after)
      :own(point) => @carry_in(triangle, point)
    })
  })

  carried
}

// Cuts a path up where it passes from one triangle to another, and leaves it where it is.
pub fn Leg.spans(self, path: [GridPoint]) -> List<Span> {
  require not path.is_empty()

  var spans = List<Span>(), from = path[0]
  @walk(path, @locate(from), (triangle, stop) => {
    to = match stop {
      :exit(side, a, b) => @crossing(side, a, b, @before)
      :own(point) => point
    }

    spans.push(Span { triangle, from, to })
    from = to
  })

  spans
}

// Follows a path from the triangle that it starts in, and visits each stop after its start.
fn Leg.walk(self, path: [GridPoint], first: Int, visit: fn(Int, Stop)) {
  var triangle = first
  for i in 1..path.size {
    (a, b) = (path[i - 1], path[i])
    while @exit(triangle, a, b) is some(side) {
      visit(triangle, :exit(side, a, b))
      triangle = (@mesh.twin(side) else panic("the path is in the frame")) / 3
    }

    visit(triangle, :own(b))
  }
}

// Returns the side by which the segment from a to b leaves a triangle that it meets, or none if it
// ends there. If it leaves by a corner, a series of such sides leads round that corner to the
// triangle in which it goes on.
fn Leg.exit(self, triangle: Int, a: GridPoint, b: GridPoint) -> Int? {
  for side in 3 * triangle..3 * triangle + 3 {
    (right, left) = (@before[@mesh.from(side)], @before[@mesh.to(side)])
    if turn(right, left, b) < 0 and turn(a, b, right) <= 0 <= turn(a, b, left) { return side }
  }

  none
}

// Finds the place where a segment crosses a side, which may be between grid points, and returns
// where that would be if the mesh's points were at `points`.
fn Leg.crossing(self, side: Int, a: GridPoint, b: GridPoint, points: [GridPoint]) -> GridPoint {
  (right, left) = (@mesh.from(side), @mesh.to(side))
  weights = [turn(a, b, @before[left]), -turn(a, b, @before[right])]
  weighted_mean([points[right], points[left]], weights)
}

// Returns a triangle that holds a point.
pub fn Leg.locate(self, point: GridPoint) -> Int {
  key = point.z_order()
  passed = @landmarks.partition_point(landmark => landmark.place <= key)
  @mesh.locate(point, @landmarks[max(passed - 1, 0)].triangle, @before)
}

// A point that several triangles hold gets the same answer from each.
fn Leg.carry_in(self, triangle: Int, point: GridPoint) -> GridPoint {
  [i, j, k] = @mesh.corners(triangle)
  (a, b, c) = (@before[i], @before[j], @before[k])
  weights = [turn(point, b, c), turn(a, point, c), turn(a, b, point)]
  weighted_mean([@after[i], @after[j], @after[k]], weights)
}
