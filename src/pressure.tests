import ./borders { join }
import ./grid { Grid }
import ./layout { triangulate }
import ./refine { refine }
import ./shapes { Region }
import ./sketch { page, region }

// Asks for each region to grow by a small share of its area, and returns the shares that they do.
fn growth(regions: [Region], shares: [F64]) -> List<F64> {
  grid = Grid(page)
  var borders = join(regions, page, grid, 1000.0)
  var mesh = triangulate(borders, grid.corner)
  (spacings, _) = refine(edit mesh, edit borders, 1.0 / grid.cell)

  before = borders.areas()
  wanted = List.filled_by(before.size, i => before[i] * shares[i])
  moves = push(rubber_sheet(mesh, spacings, grid.corner), borders, wanted)
  for i, edit point in borders.points { point = point.moved(moves[i]) else panic("it's small") }

  after = borders.areas()
  List.filled_by(before.size, i => after[i] / before[i] - 1.0)
}

test "each region grows or shrinks by about what's wanted" {
  regions = [
    region("a", "1,1 5,1 5,5 1,5 / 2,2 2.1,2 2,2.1"),
    region("b", "5,1 5,5 8,3"),
    region("c", "2,2 2.1,2 2,2.1"),
  ]

  shares = each([0.01, -0.01, 0.0], [0.0, 0.01, -0.01], [0.0, 0.0, 0.0])
  for i, share in growth(regions, shares) { expect share.is_near(shares[i], 0.001) }
}

test "regions that fill the frame trade area" {
  regions = [region("a", "0,0 5,0 5,10 0,10"), region("b", "5,0 10,0 10,10 5,10")]
  shares = growth(regions, [0.01, -0.01])
  expect shares[0].is_near(0.01, 0.001) and (shares[0] + shares[1]).abs() < 1e-12
}
