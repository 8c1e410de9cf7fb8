import /test/helpers/sketch { page, region, ring }
import ./shapes { Point }

pub fn joined(regions: [Region]) -> Borders { join(regions, page, Grid(page), 1000.0) }

fn outlines(regions: [Region]) -> List<List<Point>> {
  joined(regions).polygons(Grid(page)).map(polygons => polygons[0].outline)
}

test "a point that two regions share is stored once" {
  borders = joined([region("a", "1,1 2,1 2,2 1,2"), region("b", "2,1 3,1 3,2 2,2")])
  expect borders.points.size == 6
  expect borders.rings.map(ring => ring.corners) == [[0, 1, 2, 3], [1, 4, 5, 2]]
}

test "rounding noise doesn't part a border" {
  regions = [region("a", "1,1 2,1 2,2"), region("b", "2.000000001,1 3,1 1.999999999,2")]
  expect outlines(regions)[1] == ring("2,1 3,1 2,2")
}

test "an edge gets the corners that lie along it" {
  regions = [region("a", "1,1 5,5 1,5"), region("b", "2,2 4,2 4,4 3,3")]
  expect outlines(regions) == [ring("1,1 2,2 3,3 4,4 5,5 1,5"), ring("2,2 4,2 4,4 3,3")]
}

test "a corner that only rounding keeps off an edge is on it" {
  regions = [region("a", "0,0 3,1 0,1"), region("b", "0,0 1,0 1,0.3333333333")]
  expect joined(regions).rings[0].corners.size == 4
}

test "a real gap stays open" {
  regions = [region("a", "1,1 2,1 2,2"), region("b", "2.000001,1 3,1 2.000001,2")]
  expect joined(regions).points.size == 6
}

test "a point outside the frame is refused" {
  expect joined([region("a", "1,1 11,1 2,2")]) fails :outside_frame("a", _)

  var lost = region("b", "1,1 2,1 2,2")
  lost.polygons[0].outline[1].x = F64.nan()
  expect joined([lost]) fails :outside_frame("b", _)
}

const square = "1,1 5,1 5,5 1,5"

test "regions may adjoin, touch at a point, enclose each other or fill the frame" {
  expect joined([
    region("a", square),
    region("b", "5,2 7,2 5,4"),
    region("c", "5,5 6,5 6,6"),
  ]) succeeds
  expect joined([region("a", "{square} / 2,2 3,2 3,3"), region("b", "2,2 3,3 3,2")]) succeeds
  expect joined([region("a", "0,0 10,0 10,10"), region("b", "0,0 0,10 10,10")]) succeeds
}

test "a region's own polygons may adjoin, and a ring or a spike with no area does no harm" {
  extra = each("5,1 6,1 5,5", "7,7", "7,7 8,8", "6,6 7,6 9,6 7,6 7,7")
  expect joined([region("a", "{square} + {extra}")]) succeeds
}

test "borders that cross are refused, with the place where they do" {
  regions = [region("a", square), region("b", "4,2 6,2 6,3 4,3")]
  expect joined(regions) fails :overlap("a", "b", _)
  _ = joined(regions) catch problem {
    expect problem == :overlap("a", "b", Point { x: 5.0, y: 2.0 })
  }
}

test "an overlap is refused even if no borders cross" {
  other = each(square, "2,2 3,2 3,3", "1,1 5,1 5,5", "3,1 5,3 3,5 1,3", "0,0 9,0 9,9 0,9")
  expect joined([region("a", square), region("b", other)]) fails :overlap("a", "b", _)
}

test "a region that crosses itself, or has a ring in the wrong place, is refused" {
  shape = each(
    "1,1 9,5 9,1 1,2",
    "1,1 5,5 5,1 1,5",
    "1,1 2,2 5,5 5,0 2,2 1,3",
    "{square} / 7,7 8,7 8,8",
    "{square} + 2,2 3,2 3,3",
    "{square} + {square}",
  )
  expect joined([region("a", shape)]) fails :tangled("a", _)
}

test "a region with no area is refused" {
  expect joined([region("a", each("", "1,1", "1,1 2,2 3,3"))]) fails :no_area("a")
}

test "a ring may touch itself, but not cross itself at a corner" {
  expect joined([region("a", "1,1 9,1 9,9 1,9 1,1 3,5 5,3")]) succeeds
  expect joined([region("a", "1,0 3,0 2,1 / 2,2 2,1 3,0 1,0 3,2 2,4")]) fails :tangled("a", _)
}
