// Decides how much of a proposed move is safe. Nothing that proposes moves has to be right, since
// points only ever move through `take_step`.

import ./borders { Borders }
import ./grid { GridPoint }
import ./mesh { Mesh }
import ./springs { Vector }
import ./targets { total_error }
import ./terms/frame { is_in_frame }

// A step is tried at full length, and then cut to this share again and again, down to about a
// millionth. Trying a length costs far less than the extra steps that halving would lead to.
const cut_share = 0.7
const max_cuts = 39

// A step may not squash a triangle by more than this factor, as it would leave no room for the
// next.
const max_squash = 7

pub data Step { borders: Borders, error: F64, cuts: Int }

// What every step on one mesh is judged by.
pub data Rules { mesh: read Mesh, far_corner: GridPoint, targets: [F64] }

// If no triangle turns over and the frame's points stay on their sides, the triangles still cover
// the frame exactly once. So no borders cross, and nothing touches that didn't before.
pub spec fn is_unfolded(mesh: Mesh, points: [GridPoint]) -> Bool {
  every triangle in 0..mesh.triangle_count() { mesh.twice_area(triangle, points) > 0 }
}

pub spec fn is_on_same_sides(
  before: [GridPoint],
  after: [GridPoint],
  far_corner: GridPoint,
) -> Bool {
  after.size == before.size and every i, point in before {
    (after[i].x == 0) == (point.x == 0)
      and (after[i].y == 0) == (point.y == 0)
      and (after[i].x == far_corner.x) == (point.x == far_corner.x)
      and (after[i].y == far_corner.y) == (point.y == far_corner.y)
  }
}

// Returns the longest step toward `moves` that folds nothing and gets the total error below
// `error`.
pub fn take_step(rules: Rules, borders: Borders, moves: [Vector], error: F64) -> Step? {
  require moves.size == borders.points.size
  claim if result is some(step) {
    step.borders.rings == borders.rings
      and is_unfolded(rules.mesh, step.borders.points)
      and is_on_same_sides(borders.points, step.borders.points, rules.far_corner)
      and is_in_frame(step.borders.points, rules.far_corner)
  }

  claim if result is some(step) {
    step.error < error
      and step.borders.region_count == rules.targets.size
      and identical(step.error, total_error(step.borders.areas(), rules.targets))
  }

  for cuts in 0..=max_cuts {
    points = move_all(borders.points, moves, cut_share.powi(cuts)) else continue
    if not keeps_frame(borders.points, points, rules.far_corner) { continue }
    if not keeps_triangles(rules.mesh, borders.points, points) { continue }

    moved = Borders { ..borders, points }
    new_error = total_error(moved.areas(), rules.targets)
    if new_error < error { return Step { borders: moved, error: new_error, cuts } }
  }

  none
}

fn move_all(points: [GridPoint], moves: [Vector], share: F64) -> List<GridPoint>? {
  claim if result is some(all) { all.size == points.size }

  var moved = List<GridPoint>()
  for i, point in points { moved.push(try point.moved(moves[i].scale(share))) }
  moved
}

fn keeps_frame(before: [GridPoint], after: [GridPoint], far_corner: GridPoint) -> Bool {
  require after.size == before.size
  claim if result {
    is_on_same_sides(before, after, far_corner) and is_in_frame(after, far_corner)
  }

  for i, point in before {
    if not stays(point.x, after[i].x, far_corner.x)
        or not stays(point.y, after[i].y, far_corner.y) {
      return false
    }
  }

  true
}

fn stays(before: Int, after: Int, end: Int) -> Bool {
  if before == 0 or before == end { after == before } else { 0 < after < end }
}

fn keeps_triangles(mesh: Mesh, before: [GridPoint], after: [GridPoint]) -> Bool {
  claim if result { is_unfolded(mesh, after) }

  for triangle in 0..mesh.triangle_count() {
    area = mesh.twice_area(triangle, after)
    if area <= 0 or area * max_squash < mesh.twice_area(triangle, before) { return false }
  }

  true
}
