import ./borders { join }
import ./shapes { Point }
import ./sketch { page, region }

fn check(regions: [Region]) {
  grid = Grid(page)
  check_layout(join(regions, page, grid, 1000.0), regions, grid)
}

const square = "1,1 5,1 5,5 1,5"

test "regions may adjoin, touch at a point, enclose each other or fill the frame" {
  expect check([
    region("a", square),
    region("b", "5,2 7,2 5,4"),
    region("c", "5,5 6,5 6,6"),
  ]) succeeds
  expect check([region("a", "{square} / 2,2 3,2 3,3"), region("b", "2,2 3,3 3,2")]) succeeds
  expect check([region("a", "0,0 10,0 10,10"), region("b", "0,0 0,10 10,10")]) succeeds
}

test "a region's own polygons may adjoin, and a ring or a spike with no area does no harm" {
  extra = each("5,1 6,1 5,5", "7,7", "7,7 8,8", "6,6 7,6 9,6 7,6 7,7")
  expect check([region("a", "{square} + {extra}")]) succeeds
}

test "borders that cross are refused, with the place where they do" {
  regions = [region("a", square), region("b", "4,2 6,2 6,3 4,3")]
  expect check(regions) fails :overlap("a", "b", _)
  check(regions) catch problem {
    expect problem == :overlap("a", "b", Point { x: 5.0, y: 2.0 })
  }
}

test "an overlap is refused even if no borders cross" {
  other = each(square, "2,2 3,2 3,3", "1,1 5,1 5,5", "3,1 5,3 3,5 1,3", "0,0 9,0 9,9 0,9")
  expect check([region("a", square), region("b", other)]) fails :overlap("a", "b", _)
}

test "a region that crosses itself, or has a ring in the wrong place, is refused" {
  shape = each(
    "1,1 9,5 9,1 1,2",
    "1,1 5,5 5,1 1,5",
    "1,1 2,2 5,5 5,0 2,2 1,3",
    "{square} / 7,7 8,7 8,8",
    "{square} + 2,2 3,2 3,3",
    "{square} + {square}",
  )
  expect check([region("a", shape)]) fails :tangled("a", _)
}

test "a region with no area is refused" {
  expect check([region("a", each("", "1,1", "1,1 2,2 3,3"))]) fails :no_area("a")
}

test "a ring may touch itself, but not cross itself at a corner" {
  expect check([region("a", "1,1 9,1 9,9 1,9 1,1 3,5 5,3")]) succeeds
  expect check([region("a", "1,0 3,0 2,1 / 2,2 2,1 3,0 1,0 3,2 2,4")]) fails :tangled("a", _)
}
