// Lays the borders into a mesh.

import ./borders { Borders }
import ./grid { GridPoint }
import ./mesh { Crossing, Mesh }

// Returns a mesh that has every border as an edge. The borders' points keep their indexes.
pub fn triangulate(borders: Borders, far_corner: GridPoint) -> Mesh fails Crossing {
  claim if succeeds { borders.points.is_prefix_of(result.points) }

  (mesh, crossings) = lay(borders, far_corner)
  if crossings.first() is some(crossing) { fail crossing }
  mesh
}

// Does the same, but leaves out each edge that would cross an earlier one, and says where.
pub fn lay(borders: Borders, far_corner: GridPoint) -> (Mesh, List<Crossing>) {
  claim borders.points.is_prefix_of(result.0.points)

  var mesh = Mesh(borders.points, far_corner), crossings = List<Crossing>()
  for ring in borders.rings {
    for (from, to) in ring.edges() {
      mesh.add_border(from, to) catch crossing { crossings.push(crossing) }
    }
  }

  mesh.restore_delaunay(List.filled_by(mesh.side_count(), side => side))
  (mesh, crossings)
}
