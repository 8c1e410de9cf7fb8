import /test/helpers/sketch { page, region, ring }

fn joined(regions: [Region]) -> Borders { join(regions, page, Grid(page), 1000.0) }

fn outlines(regions: [Region]) -> List<List<Point>> {
  joined(regions).polygons(Grid(page)).map(polygons => polygons[0].outline)
}

test "a point that two regions share is stored once" {
  borders = joined([region("a", "1,1 2,1 2,2 1,2"), region("b", "2,1 3,1 3,2 2,2")])
  expect borders.points.size == 6
  expect borders.rings.map(ring => ring.corners) == [[0, 1, 2, 3], [1, 4, 5, 2]]
}

test "rounding noise doesn't part a border" {
  regions = [region("a", "1,1 2,1 2,2"), region("b", "2.000000001,1 3,1 1.999999999,2")]
  expect outlines(regions)[1] == ring("2,1 3,1 2,2")
}

test "an edge gets the corners that lie along it" {
  regions = [region("a", "1,1 5,5 1,5"), region("b", "2,2 4,2 4,4 3,3")]
  expect outlines(regions) == [ring("1,1 2,2 3,3 4,4 5,5 1,5"), ring("2,2 4,2 4,4 3,3")]
}

test "a corner that only rounding keeps off an edge is on it" {
  regions = [region("a", "0,0 3,1 0,1"), region("b", "0,0 1,0 1,0.3333333333")]
  expect joined(regions).rings[0].corners.size == 4
}

test "a real gap stays open" {
  regions = [region("a", "1,1 2,1 2,2"), region("b", "2.000001,1 3,1 2.000001,2")]
  expect joined(regions).points.size == 6
}

test "rings come back as they were written" {
  given = region("a", "1,1 1,9 9,9 9,1 1,1 / 2,2 3,2 3,3 / 5,5 5,6 6,6 5,5 + 0,0 1,0 0,1")
  expect joined([given]).polygons(Grid(page)) == [given.polygons]
}

test "an area leaves out its holes, whichever way the rings run" {
  outline = each("1,1 5,1 5,5 1,5", "1,5 5,5 5,1 1,1")
  hole = each("2,2 3,2 3,3 2,3", "2,3 3,3 3,2 2,2")
  borders = joined([region("a", "{outline} / {hole} + 6,6 8,6 8,7")])
  cell = Grid(page).cell
  expect borders.areas()[0] * cell * cell == 16.0
}

test "a point outside the frame is refused" {
  expect joined([region("a", "1,1 11,1 2,2")]) fails :outside_frame("a", _)

  var lost = region("b", "1,1 2,1 2,2")
  lost.polygons[0].outline[1].x = F64.nan()
  expect joined([lost]) fails :outside_frame("b", _)
}

test "a ring that has turned inside out is noticed" {
  var borders = joined([region("a", "1,1 9,1 9,9 1,9 / 2,2 3,2 3,3 + 0,0 0,1")])
  expect borders.is_right_way_round()

  borders.rings[each(0, 1)].corners.reverse()
  expect not borders.is_right_way_round()
}
