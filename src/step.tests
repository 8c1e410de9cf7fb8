import vectors { vec2 }
import ./borders { Ring }

const far_corner = GridPoint { x: 1000, y: 1000 }

// The region is a triangle that stands on the frame, with an area of 50,000. This proposes to move
// one of its corners, and returns where the step leaves that corner.
fn step_corner(corner: Int, move: Vector, target: F64) -> (Int, Int)? {
  points: List<GridPoint> = [
    GridPoint { x: 250, y: 0 },
    GridPoint { x: 750, y: 0 },
    GridPoint { x: 500, y: 200 },
    GridPoint { x: 500, y: 600 },
  ]

  ring = Ring { region: 0, corners: [0, 1, 2], is_hole: false }
  mesh = Mesh(points, far_corner)
  borders = Borders { points: mesh.points, rings: [ring], region_count: 1 }
  var moves = List.filled(mesh.points.size, Vector.zero())
  moves[corner] = move

  targets = [target]
  rules = Rules { mesh, far_corner, targets }
  step = try take_step(rules, borders, moves, total_error([50_000.0], targets))
  (step.borders.points[corner].x, step.borders.points[corner].y)
}

test "a safe step is taken whole" {
  expect step_corner(2, vec2(0.0, 100.0), 75_000.0) == (500, 300)
  expect step_corner(1, vec2(100.0, 0.0), 75_000.0) == (850, 0)
}

test "a step that would fold the map, or all but fold it, is shortened" {
  expect step_corner(2, vec2(0.0, 600.0), 200_000.0) == (500, 494)
  expect step_corner(2, vec2(0.0, 390.0), 200_000.0) == (500, 473)
}

test "a step that would overshoot into a larger error is shortened" {
  expect step_corner(2, vec2(0.0, 200.0), 60_000.0) == (500, 269)
}

test "a step that can only raise the error, or leaves the frame's side, isn't taken" {
  expect step_corner(2, vec2(0.0, -50.0), 75_000.0) is none
  expect step_corner(1, vec2(0.0, 50.0), 10_000.0) is none
}

test "a move that isn't a number isn't taken" {
  expect step_corner(2, vec2(0.0, each(F64.nan(), F64.infinity())), 75_000.0) is none
}
