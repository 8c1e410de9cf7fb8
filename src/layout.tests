import ./borders { join }
import ./grid { Grid }
import ./mesh { expect_tiling }
import ./shapes { Point, Polygon, Region }
import /test/helpers/sketch { page, region }

fn check(regions: [Region]) { _ = join(regions, page, Grid(page), 1000.0) }

const square = "1,1 5,1 5,5 1,5"

test "regions may adjoin, touch at a point, enclose each other or fill the frame" {
  expect check([
    region("a", square),
    region("b", "5,2 7,2 5,4"),
    region("c", "5,5 6,5 6,6"),
  ]) succeeds
  expect check([region("a", "{square} / 2,2 3,2 3,3"), region("b", "2,2 3,3 3,2")]) succeeds
  expect check([region("a", "0,0 10,0 10,10"), region("b", "0,0 0,10 10,10")]) succeeds
}

test "a region's own polygons may adjoin, and a ring or a spike with no area does no harm" {
  extra = each("5,1 6,1 5,5", "7,7", "7,7 8,8", "6,6 7,6 9,6 7,6 7,7")
  expect check([region("a", "{square} + {extra}")]) succeeds
}

test "borders that cross are refused, with the place where they do" {
  regions = [region("a", square), region("b", "4,2 6,2 6,3 4,3")]
  expect check(regions) fails :overlap("a", "b", _)
  check(regions) catch problem {
    expect problem == :overlap("a", "b", Point { x: 5.0, y: 2.0 })
  }
}

test "an overlap is refused even if no borders cross" {
  other = each(square, "2,2 3,2 3,3", "1,1 5,1 5,5", "3,1 5,3 3,5 1,3", "0,0 9,0 9,9 0,9")
  expect check([region("a", square), region("b", other)]) fails :overlap("a", "b", _)
}

test "a region that crosses itself, or has a ring in the wrong place, is refused" {
  shape = each(
    "1,1 9,5 9,1 1,2",
    "1,1 5,5 5,1 1,5",
    "1,1 2,2 5,5 5,0 2,2 1,3",
    "{square} / 7,7 8,7 8,8",
    "{square} + 2,2 3,2 3,3",
    "{square} + {square}",
  )
  expect check([region("a", shape)]) fails :tangled("a", _)
}

test "a region with no area is refused" {
  expect check([region("a", each("", "1,1", "1,1 2,2 3,3"))]) fails :no_area("a")
}

test "a ring may touch itself, but not cross itself at a corner" {
  expect check([region("a", "1,1 9,1 9,9 1,9 1,1 3,5 5,3")]) succeeds
  expect check([region("a", "1,0 3,0 2,1 / 2,2 2,1 3,0 1,0 3,2 2,4")]) fails :tangled("a", _)
}

// In each of these maps, some long edges pass close by a great many points.
type Crowd = bulge | hollow | waves | strips

fn Crowd.outlines(self) -> List<List<Point>> {
  match self {
    :bulge => wall_and_shore(t => 0.2 * (t - 0.5).powi(2))
    :hollow => wall_and_shore(t => 0.05 - 0.2 * (t - 0.5).powi(2))
    :waves => wall_and_shore(t => 0.02 + 0.02 * (200.0 * t).sin())
    :strips => List.filled_by(2500, i => {
      (left, right) = (1.0 + F64(i) / 512.0, 1.0 + F64(i + 1) / 512.0)
      [(left, 1.0), (right, 1.0), (right + 3.0, 9.0), (left + 3.0, 9.0)].map(((x, y)) => Point {
        x,
        y,
      })
    })
  }
}

fn wall_and_shore(gap: fn(F64) -> F64) -> List<List<Point>> {
  pieces = 80_000
  shore = List.filled_by(pieces + 1, i => {
    t = F64(i) / F64(pieces)
    Point { x: 5.001 + gap(t), y: 1.0 + 8.0 * t }
  })

  [sketch.ring("1,1 5,1 5,9 1,9"), shore + sketch.ring("9,9 9,1")]
}

// Work that grew with the square of the triangles that a border crosses would run past the limit.
test "borders are laid quickly, however many triangles are in their way" {
  is_mirrored = each(false, true)
  regions = each(Crowd.all).outlines().map(points => {
    outline = points.map(it => if is_mirrored { Point { x: it.y, y: it.x } } else { it })
    Region { name: "crowded", polygons: [Polygon { outline }], value: 1.0 }
  })

  grid = Grid(page)
  borders = join(regions, page, grid, 1000.0)
  expect_tiling(triangulate(borders, grid.corner), grid.corner)
}
