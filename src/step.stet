// Decides how much of a proposed move is safe. Nothing that proposes moves has to be right, since
// points only ever move through `take_step`.

import ./borders { Borders }
import ./grid { GridPoint }
import ./mesh { Mesh }
import ./springs { Vector }
import ./targets { total_error }

// A step is tried at full length, and then at half of that, down to about a millionth.
const max_halvings = 20

// A step may not squash a triangle by more than this factor, as it would leave no room for the
// next.
const max_squash = 8

pub data Step { points: List<GridPoint>, error: F64, halvings: Int }

// What every step on one mesh is judged by.
pub data Rules { mesh: read Mesh, corner: GridPoint, borders: read Borders, targets: [F64] }

// Returns the longest step toward `moves` that folds nothing and gets the total error below
// `error`.
pub fn take_step(rules: Rules, points: [GridPoint], moves: [Vector], error: F64) -> Step? {
  require moves.size == points.size

  for halvings in 0..=max_halvings {
    moved = move_all(points, moves, 1.0.ldexp(-halvings)) else continue
    if not keeps_frame(points, moved, rules.corner) { continue }
    if not keeps_triangles(rules.mesh, points, moved) { continue }

    new_error = total_error(rules.borders.areas(moved), rules.targets)
    if new_error < error { return Step { points: moved, error: new_error, halvings } }
  }

  none
}

fn move_all(points: [GridPoint], moves: [Vector], share: F64) -> List<GridPoint>? {
  var moved = List<GridPoint>()
  for i, point in points { moved.push(try point.moved(moves[i].scale(share))) }
  moved
}

// If the frame's points stay on their sides and no triangle turns over, the triangles still cover
// the frame exactly once. So no borders cross, and nothing touches that didn't before.
fn keeps_frame(before: [GridPoint], after: [GridPoint], corner: GridPoint) -> Bool {
  for i, point in before {
    if not stays(point.x, after[i].x, corner.x) or not stays(point.y, after[i].y, corner.y) {
      return false
    }
  }

  true
}

fn stays(before: Int, after: Int, end: Int) -> Bool {
  if before == 0 or before == end { after == before } else { 0 < after < end }
}

fn keeps_triangles(mesh: Mesh, before: [GridPoint], after: [GridPoint]) -> Bool {
  for triangle in 0..mesh.triangle_count() {
    area = mesh.twice_area(triangle, after)
    if area <= 0 or area * max_squash < mesh.twice_area(triangle, before) { return false }
  }

  true
}
