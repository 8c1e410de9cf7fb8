import ./grid { Grid }
import ./join { join }
import ./mesh { expect_tiling }
import ./shapes { Point, Polygon, Region }
import /test/helpers/sketch { page, ring }

// In each of these maps, some long edges pass close by a great many points.
type Crowd = bulge | hollow | waves | strips

fn Crowd.outlines(self) -> List<List<Point>> {
  match self {
    :bulge => wall_and_shore(t => 0.2 * (t - 0.5).powi(2))
    :hollow => wall_and_shore(t => 0.05 - 0.2 * (t - 0.5).powi(2))
    :waves => wall_and_shore(t => 0.02 + 0.02 * (200.0 * t).sin())
    :strips => List.filled_by(2500, i => {
      (left, right) = (1.0 + F64(i) / 512.0, 1.0 + F64(i + 1) / 512.0)
      [(left, 1.0), (right, 1.0), (right + 3.0, 9.0), (left + 3.0, 9.0)].map(((x, y)) => Point {
        x,
        y,
      })
    })
  }
}

fn wall_and_shore(gap: fn(F64) -> F64) -> List<List<Point>> {
  pieces = 80_000
  shore = List.filled_by(pieces + 1, i => {
    t = F64(i) / F64(pieces)
    Point { x: 5.001 + gap(t), y: 1.0 + 8.0 * t }
  })

  [ring("1,1 5,1 5,9 1,9"), shore + ring("9,9 9,1")]
}

// Work that grew with the square of the triangles that a border crosses would run past the limit.
test "borders are laid quickly, however many triangles are in their way" {
  is_mirrored = each(false, true)
  regions = each(Crowd.all).outlines().map(points => {
    outline = points.map(it => if is_mirrored { Point { x: it.y, y: it.x } } else { it })
    Region { name: "crowded", polygons: [Polygon { outline }], value: 1.0 }
  })

  grid = Grid(page)
  borders = join(regions, page, grid, 1000.0)
  expect_tiling(triangulate(borders, grid.far_corner), grid.far_corner)
}
