fn frame(left: F64, bottom: F64, right: F64, top: F64) -> Frame {
  Frame { min: Point { x: left, y: bottom }, max: Point { x: right, y: top } }
}

test "a turn of one cell is seen across the whole grid" {
  far = 1 << 40
  a = GridPoint { x: 0, y: 0 }
  b = GridPoint { x: far, y: far - 1 }
  expect turn(a, b, GridPoint { x: far - 1, y: far - 2 }) == -1
  expect turn(a, b, b) == 0
}

test "whole numbers are on the grid" (x: u8, y: u8) {
  grid = Grid(frame(-3.0, 0.0, 300.0, 255.0))
  point = Point { x: F64(x), y: F64(y) }
  expect grid.point(grid.nearest(point)) == point
}

test "every grid point is a distinct point of the frame" (at: GridPoint) {
  bounds = each(frame(-0.1, 0.3, 0.7, 0.9), frame(5e6, -4e6, 5000000.1, -3999999.9))
  grid = Grid(bounds)
  inside = GridPoint { x: at.x % (grid.far_corner.x + 1), y: at.y % (grid.far_corner.y + 1) }
  for point in [inside, grid.far_corner] {
    expect bounds.has(grid.point(point))
    expect grid.nearest(grid.point(point)) == point
  }
}

test "a frame without a usable area is refused" {
  right = each(0.0, -1.0, F64.nan(), F64.infinity(), 1e-300)
  expect Grid(frame(0.0, 0.0, right, 1.0)) fails :bad_frame
  expect Grid(frame(0.0, 0.0, 1e200, 1e200)) fails :bad_frame
  expect Grid(frame(0.0, 0.0, 1e-200, 1e-200)) fails :bad_frame
}

test "any frame is either refused or holds its grid" (bounds: Frame) {
  grid = Grid(bounds) catch _ { return }
  expect bounds.has(grid.point(grid.far_corner))
    and bounds.has(grid.point(GridPoint { x: 0, y: 0 }))
}

test "a side that's a hair short of zero isn't rounded out to it" {
  bounds = frame(-1e84, 1e-252, -1e-252, 1e84)
  grid = Grid(bounds)
  expect bounds.has(grid.point(grid.far_corner))
    and bounds.has(grid.point(GridPoint { x: 0, y: 0 }))
}

test "a frame holds its grid, whatever the sizes of its sides' coordinates" {
  sizes = [0.0, 5e-324, 1e-300, 1e-100, 0.1, 1.0, 1e17, 1e100]
  places = sizes + sizes.map(size => -size)
  for low in places {
    for high in places.filter(it => it > low and it - low >= 1e-100) {
      bounds = frame(low, low, high, high)
      grid = Grid(bounds)
      expect bounds.has(grid.point(grid.far_corner))
      expect bounds.has(grid.point(GridPoint { x: 0, y: 0 }))
    }
  }
}
