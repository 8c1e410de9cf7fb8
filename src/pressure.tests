import random
import ./grid { Grid }
import ./join { join }
import ./layout { triangulate }
import ./refine { refine }
import ./shapes { Point, Polygon, Region }
import ./sheet { rubber_sheet }
import /test/helpers/sketch { page, region }

// Asks for each region to grow by a small share of its area, and returns the shares that they do.
fn growth(regions: [Region], shares: [F64]) -> List<F64> {
  grid = Grid(page)
  var borders = join(regions, page, grid, 1000.0)
  var mesh = triangulate(borders, grid.far_corner)
  (spacings, _) = refine(edit mesh, edit borders, 1.0 / grid.cell)

  before = borders.areas()
  wanted = List.filled_by(before.size, i => before[i] * shares[i])
  moves = push(rubber_sheet(mesh, borders, spacings, grid.far_corner), borders, wanted)
  for i, edit point in borders.points { point = point.moved(moves[i]) else panic("it's small") }

  after = borders.areas()
  List.filled_by(before.size, i => after[i] / before[i] - 1.0)
}

test "each region grows or shrinks by about what's wanted" {
  regions = [
    region("a", "1,1 5,1 5,5 1,5 / 2,2 2.1,2 2,2.1"),
    region("b", "5,1 5,5 8,3"),
    region("c", "2,2 2.1,2 2,2.1"),
  ]

  shares = each([0.01, -0.01, 0.0], [0.0, 0.01, -0.01], [0.0, 0.0, 0.0])
  for i, share in growth(regions, shares) { expect share.is_near(shares[i], 0.001) }
}

test "regions that fill the frame trade area" {
  regions = [region("a", "0,0 5,0 5,10 0,10"), region("b", "5,0 10,0 10,10 5,10")]
  shares = growth(regions, [0.01, -0.01])
  expect shares[0].is_near(0.01, 0.001) and (shares[0] + shares[1]).abs() < 1e-12
}

// If part of a region gave way faster than the rest, it would be crushed, and limit every step.
test "a thin region shrinks evenly, however its points are spaced" (seed: Int) {
  var rng = random.new(seed), xs: List<F64> = [1.0]
  while xs[xs.size - 1] < 8.0 {
    xs.push(xs[xs.size - 1] + 0.001 * 300.0.pow(rng.float().powi(8)))
  }

  top = 5.0 + 0.0001 * 10.0.pow(rng.float())
  outline = xs.map(x => Point { x, y: 5.0 }) + xs.reversed().map(x => Point { x, y: top })

  grid = Grid(page)
  strip = Region { name: "strip", polygons: [Polygon { outline }], value: 1.0 }
  var borders = join([strip], page, grid, 1000.0)
  var mesh = triangulate(borders, grid.far_corner)
  (spacings, _) = refine(edit mesh, edit borders, 0.3 / grid.cell)
  moves = push(rubber_sheet(mesh, borders, spacings, grid.far_corner), borders, [
    -0.1 * borders.areas()[0],
  ])

  moved = List.filled_by(moves.size, i => mesh.points[i].moved(moves[i]) else panic("it's small"))
  for triangle in 0..mesh.triangle_count() {
    expect 100 * mesh.twice_area(triangle, moved) > 85 * mesh.twice_area(triangle, mesh.points)
  }
}
