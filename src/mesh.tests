// So few places make for many points in a line, on a circle or on the frame.
type Place = Int where 0 <= it <= 8

const last_place = GridPoint { x: 8, y: 8 }

fn distinct(places: [(Place, Place)]) -> List<GridPoint> {
  Set.of(places.map(((x, y)) => GridPoint { x, y })).keys()
}

// Expects counterclockwise triangles that use every point, fit together and fill the frame.
pub fn expect_tiling(mesh: Mesh, far_corner: GridPoint) {
  var twice_area: i128 = 0, used = Set<Int>()
  for side in 0..mesh.side_count() {
    used.add(mesh.from(side))
    area = mesh.turn_to(side, mesh.points[mesh.opposite(side)])
    expect area > 0
    if side % 3 == 0 { twice_area += area }

    if mesh.twin(side) is some(twin) {
      expect mesh.twin(twin) == side and mesh.from(twin) == mesh.to(side)
      expect mesh.is_border(twin) == mesh.is_border(side)
    } else {
      (a, b) = (mesh.points[mesh.from(side)], mesh.points[mesh.to(side)])
      expect (a.x == b.x and a.x % far_corner.x == 0) or (a.y == b.y and a.y % far_corner.y == 0)
    }
  }

  expect twice_area == i128(2) * far_corner.x * far_corner.y
  expect used.size == mesh.points.size
}

test "any points give a Delaunay tiling of the frame" (places: List<(Place, Place)>) {
  points = distinct(places)
  mesh = Mesh(points, last_place)
  expect mesh.points[..points.size] == points
  expect_tiling(mesh, last_place)

  for triangle in 0..mesh.triangle_count() {
    [i, j, k] = mesh.corners(triangle)
    (a, b, c) = (mesh.points[i], mesh.points[j], mesh.points[k])
    expect not mesh.points.any(point => is_in_circle(a, b, c, point))
  }
}

test "a walk finds the triangle that holds a point" (
  places: List<(Place, Place)>,
  x: Place,
  y: Place,
) {
  mesh = Mesh(distinct(places), last_place)
  point = GridPoint { x, y }
  first = 3 * mesh.locate(point, 0, mesh.points)
  for side in first..first + 3 { expect mesh.turn_to(side, point) >= 0 }
}

test "points that are a cell from being in line give a tiling" {
  points =
    List.filled_by(300, i => GridPoint { x: i * 3_000_000_019, y: i * 1_000_000_007 + i % 2 })
  expect_tiling(Mesh(points, grid.farthest), grid.farthest)
}

// Says whether c and d are on opposite sides of the line through a and b.
fn Mesh.separates(self, a: Int, b: Int, c: Int, d: Int) -> Bool {
  turn(@points[a], @points[b], @points[c]).sign() * turn(@points[a], @points[b], @points[d]).sign()
    < 0
}

test "a border is added unless it crosses another" (
  places: List<(Place, Place)>,
  ends: List<(u8, u8)>,
) {
  points = distinct(places + [(1, 2), (7, 5)])
  var mesh = Mesh(points, last_place), added = List<(Int, Int)>()
  for (i, j) in ends {
    (from, to) = (Int(i) % points.size, Int(j) % points.size)
    (a, b) = (points[from], points[to])
    if from == to or points.any(p => turn(a, b, p) == 0 and grid.is_obtuse(a, p, b)) { continue }

    if added.any(((c, d)) => mesh.separates(from, to, c, d) and mesh.separates(c, d, from, to)) {
      expect mesh.add_border(from, to) fails Crossing { .. }
    } else {
      mesh.add_border(from, to)
      added.push((from, to))
    }
  }

  mesh.restore_delaunay(List.filled_by(mesh.side_count(), side => side))
  expect_tiling(mesh, last_place)
  for (from, to) in added { expect mesh.is_border(mesh.side_along(from, to)) }
}

test "a border survives when all the triangles beside it are in the way of another" {
  places = [(1, 50), (99, 50), (50, 52), (50, 60), (49, 49), (51, 49), (30, 55), (70, 55)]
  far_corner = GridPoint { x: 100, y: 100 }
  var mesh = Mesh(places.map(((x, y)) => GridPoint { x, y }), far_corner)
  for (from, to) in [(3, 4), (3, 5), (2, 3)] { mesh.add_border(from, to) }

  // This leaves the edges from 3 to 4 and 5, but frees them to be crossed.
  for side in 0..mesh.side_count() {
    if mesh.from(side) > 3 or mesh.to(side) > 3 { mesh.sides[side].is_border = false }
  }

  crossed = mesh.sides_across(0, 1).map(side => side / 3)
  expect every side in 0..mesh.side_count() { mesh.from(side) != 2 or crossed.has(side / 3) }

  mesh.add_border(0, 1)
  expect_tiling(mesh, far_corner)
  expect mesh.is_border(mesh.side_along(2, 3)) and mesh.is_border(mesh.side_along(0, 1))
}
