import /test/helpers/sketch { page, region }
import ./join { joined }

test "rings come back as they were written" {
  given = region("a", "1,1 1,9 9,9 9,1 1,1 / 2,2 3,2 3,3 / 5,5 5,6 6,6 5,5 + 0,0 1,0 0,1")
  expect joined([given]).polygons(Grid(page)) == [given.polygons]
}

test "an area leaves out its holes, whichever way the rings run" {
  outline = each("1,1 5,1 5,5 1,5", "1,5 5,5 5,1 1,1")
  hole = each("2,2 3,2 3,3 2,3", "2,3 3,3 3,2 2,2")
  borders = joined([region("a", "{outline} / {hole} + 6,6 8,6 8,7")])
  cell = Grid(page).cell
  expect borders.areas()[0] * cell * cell == 16.0
}

test "a ring that has turned inside out is noticed" {
  var borders = joined([region("a", "1,1 9,1 9,9 1,9 / 2,2 3,2 3,3 + 0,0 0,1")])
  expect borders.is_right_way_round()

  borders.rings[each(0, 1)].corners.reverse()
  expect not borders.is_right_way_round()
}
