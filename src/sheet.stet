// Makes a rubber sheet of the mesh, out of a spring along each edge.

import vectors { vec2 }
import ./borders { Borders }
import ./grid { GridPoint, turn }
import ./mesh { Mesh }
import ./springs { Net, Spring }
import ./thickness { sheet_thicknesses }

// Returns the mesh as a sheet that resists stretching evenly, and slides along the frame.
pub fn rubber_sheet(mesh: Mesh, borders: Borders, spacings: [F64], far_corner: GridPoint) -> Net {
  thicknesses = sheet_thicknesses(mesh, borders, spacings)
  var springs = List<Spring>()
  for side in 0..mesh.side_count() {
    var stiffness = thicknesses[side / 3] * side_stiffness(mesh, side)
    if mesh.twin(side) is some(twin) {
      if twin < side { continue }
      stiffness += thicknesses[twin / 3] * side_stiffness(mesh, twin)
    }

    springs.push(Spring { a: mesh.from(side), b: mesh.to(side), stiffness })
  }

  freedoms =
    mesh.points.map(point => vec2(freedom(point.x, far_corner.x), freedom(point.y, far_corner.y)))
  Net(springs, freedoms)
}

fn freedom(at: Int, end: Int) -> F64 {
  if 0 < at < end { 1.0 } else { 0.0 }
}

// Returns half the cotangent of the angle that faces a side. With that stiffness, springs act as an
// even sheet would, whatever the triangles' shapes.
fn side_stiffness(mesh: Mesh, side: Int) -> F64 {
  (a, b) = (mesh.points[mesh.from(side)], mesh.points[mesh.to(side)])
  apex = mesh.points[mesh.opposite(side)]
  apex.to(a).dot(apex.to(b)) / (2.0 * F64(turn(a, b, apex)))
}
