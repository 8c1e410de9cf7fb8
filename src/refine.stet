// Adds points along long edges, so that borders can bend and the ground between them can stretch.

import ./borders { Borders, Ring }
import ./grid { GridPoint, is_obtuse }
import ./mesh { Mesh }

// However small a ring is, it gets about this many edges across its width.
const edges_across_ring = 4.0

// Away from a small ring, edges get longer by this share of the distance from it.
const grading = 0.6

// Rounding to the grid would distort edges of fewer cells than this.
const finest_spacing = 65536.0

// Splits each edge that's longer than `longest`, or is long for a ring near it. Afterward the
// borders have the mesh's points, and run through those that were added along them.
pub fn refine(edit mesh: Mesh, edit borders: Borders, longest: F64) {
  var spacings = List.filled(mesh.points.size, longest)
  for ring in borders.rings {
    if ring.twice_signed_area(borders.points) == 0 { continue }
    spacing = max(span(ring, borders.points) / edges_across_ring, finest_spacing)
    for corner in ring.corners { spacings[corner] = min(spacings[corner], spacing) }
  }

  var middles = Map<(Int, Int), Int>()
  while split_long_edges(edit mesh, edit spacings, edit middles) {}

  borders.points = mesh.points
  for edit ring in borders.rings { ring.subdivide((low, high) => middles.get((low, high))) }
}

// Makes one pass over the mesh, and says whether it split anything. `spacings` has the length that
// edges should have at each point, and `middles` gets the point that each border is split at.
fn split_long_edges(
  edit mesh: Mesh,
  edit spacings: List<F64>,
  edit middles: Map<(Int, Int), Int>,
) -> Bool {
  points_before = mesh.points.size
  for side in 0..mesh.side_count() {
    (from, to) = (mesh.from(side), mesh.to(side))
    length = mesh.points[from].distance(mesh.points[to])
    spacings[to] = min(spacings[to], spacings[from] + grading * length)

    (least, most) = (min(spacings[from], spacings[to]), max(spacings[from], spacings[to]))
    spacing = min(least + grading * length / 2.0, most)
    if length <= spacing or would_crowd(mesh, side) { continue }

    is_border = mesh.is_border(side)
    middle = mesh.split(side) else continue
    spacings.push(spacing)
    if is_border { middles[(min(from, to), max(from, to))] = middle }
  }

  mesh.points.size > points_before
}

// An edge that faces a wide angle has its middle close to that corner. Unless it's a border or the
// frame, it's better left, since it gets flipped away as a longer edge beside it is split.
fn would_crowd(mesh: Mesh, side: Int) -> Bool {
  twin = mesh.twin(side) else return false
  if mesh.is_border(side) { return false }

  (a, b) = (mesh.points[mesh.from(side)], mesh.points[mesh.to(side)])
  [side, twin].any(it => is_obtuse(a, mesh.points[mesh.opposite(it)], b))
}

// Returns the diagonal of the box around a ring.
fn span(ring: Ring, points: [GridPoint]) -> F64 {
  var low = points[ring.corners[0]], high = low
  for corner in ring.corners {
    point = points[corner]
    low = GridPoint { x: min(low.x, point.x), y: min(low.y, point.y) }
    high = GridPoint { x: max(high.x, point.x), y: max(high.y, point.y) }
  }

  low.distance(high)
}
