import ./nearby

// Between so few places, paths often go through corners, and along edges or the frame's sides.
type Place = Int where 0 <= it <= 6

const unit = 1 << 20

fn on_grid(place: (Place, Place)) -> GridPoint {
  GridPoint { x: place.0 * unit, y: place.1 * unit }
}

test "a path through triangles that don't move stays where it is" (
  places: List<(Place, Place)>,
  from: (Place, Place),
  to: (Place, Place),
) {
  mesh = Mesh(Set.of(places.map(place => on_grid(place))).keys(), on_grid((6, 6)))
  starts = landmarks(mesh, mesh.points)
  leg = Leg { mesh, before: mesh.points, after: mesh.points, landmarks: starts }
  (a, b) = (on_grid(from), on_grid(to))
  path = leg.carry_path([a, b, a])

  middle = path.find(b) else panic("it goes through each of its points")
  expect path.first() == a and path.last() == a
  expect path[..=middle].map(point => a.distance(point)).is_sorted()
  expect path.all(point => nearby.distance_to_segment(point, a, b) < 1.0)

  // It has each corner that it goes through, and no stretch of it spans two triangles.
  for corner in mesh.points {
    if nearby.distance_to_segment(corner, a, b) == 0.0 { expect path.has(corner) }
  }

  for i in 1..path.size {
    expect any triangle in 0..mesh.triangle_count() {
      nearly_holds(mesh, triangle, path[i - 1]) and nearly_holds(mesh, triangle, path[i])
    }
  }
}

// Allows a cell for rounding.
fn nearly_holds(mesh: Mesh, triangle: Int, point: GridPoint) -> Bool {
  every side in 3 * triangle..3 * triangle + 3 {
    F64(turn(mesh.points[mesh.from(side)], mesh.points[mesh.to(side)], point)) > -mesh.length(side)
  }
}
