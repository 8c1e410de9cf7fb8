// Carries lines and polygons with a leeway, through the warp of one small map, and back.

import cartogram { Cartogram, Point }
import ../helpers/carry { carry, only, run }
import ../helpers/plain { area, edges, expect_lighter, holds, line_edges, signed_area }
import ../helpers/sketch { at, polygon, ring }
import ../maps/west_and_east { resized_pair }

fn line_through(map: Cartogram, text: Str, leeway: F64) -> List<Point> {
  only(map.warp.carry_line(ring(text), leeway))
}

test "a leeway of 0 leaves nothing out, and a larger one leaves out more" {
  map = resized_pair()
  full = only(map.warp.carry_line(ring("1,2 9,2")))
  expect full.size == 206 and line_through(map, "1,2 9,2", 0.0) == full

  for (leeway, reach, most) in [(0.001, 0.01, 20), (0.00001, 0.0001, 120)] {
    piece = line_through(map, "1,2 9,2", leeway)
    expect piece.size <= most
    expect_lighter(piece, full, reach)
  }
}

test "a road across both regions is lighter there and back" {
  (warp, road) = (resized_pair().warp, ring("1,5 9,5"))
  (full, full_back) = (only(warp.carry_line(road)), only(warp.carry_line_back(road)))
  expect full.size == 212 and full_back.size == 223

  piece = only(warp.carry_line(road, leeway: 0.001))
  piece_back = only(warp.carry_line_back(road, leeway: 0.001))
  expect piece.size <= 30 and piece_back.size <= 30
  expect_lighter(piece, full, 0.01)
  expect_lighter(piece_back, full_back, 0.01)
}

test "a line's own points stay at any leeway" {
  map = resized_pair()
  piece = line_through(map, "1,1 3,1 5,1 9,1", 1.0)
  own = ring("1,1 3,1 5,1 9,1").map(point => carry(map, point))
  expect piece.size <= 10 and piece.filter(point => own.has(point)) == own
}

test "the ends where the frame cuts a line stay" {
  (map, river) = (resized_pair(), ring("-5,2 5,2 5,-3 8,-3 8,2"))
  (pieces, full) = (map.warp.carry_line(river, 0.001), map.warp.carry_line(river))
  expect pieces.size == 2 and pieces.sum(piece => piece.size) <= 30
  for i, piece in pieces { expect_lighter(piece, full[i], 0.01) }
  expect pieces[0].has(carry(map, at(5.0, 2.0)))
}

test "a lighter polygon keeps its form, and has its own area" {
  (map, given) = (resized_pair(), polygon("1,1 9,1 9,9 1,9 1,1 / 2,2 2,8 8,8 8,2"))
  (light, full) = (map.warp.carry_polygon(given, 0.001), map.warp.carry_polygon(given))
  expect (full.area - 28.103).abs() < 0.001 and (light.area - 28.103).abs() <= 0.6
  expect (light.area - area([light.polygon])).abs() <= 1e-6

  [outline, hole] = light.polygon.rings() else panic("it has one hole")
  expect outline.size + hole.size <= 100
  expect outline[0] == carry(map, at(1.0, 1.0)) and outline.last() == outline[0]
  expect hole[0] == carry(map, at(2.0, 2.0)) and hole.last() != hole[0]
  expect signed_area(outline) > 0.0 and signed_area(hole) < 0.0
  expect_lighter(hole + [hole[0]], full.polygon.holes[0] + [hole[0]], 0.01)
}

test "the same things are refused or give no pieces" {
  (warp, outside) = (resized_pair().warp, polygon("9,4 11,5 9,6"))
  expect warp.carry_polygon(outside, 0.001) fails :outside_frame(it) and it == at(11.0, 5.0)
  expect warp.carry_polygon_back(outside, 0.001) fails :outside_frame(it) and it == at(11.0, 5.0)
  expect warp.carry_line([at(1.0, 1.0), at(F64.nan(), 1.0)], 0.001) fails :not_finite(_)
  for text in ["", "2,2 2,2"] {
    expect warp.carry_line(ring(text), 0.001).is_empty()
    expect warp.carry_line_back(ring(text), 0.001).is_empty()
  }
}

test "a map that took no steps has nothing to leave out" {
  (warp, line) = (resized_pair(100.0).warp, ring("1,1 5,5 9,9"))
  expect only(warp.carry_line(line, 1.0)) == line and only(warp.carry_line_back(line, 1.0)) == line
}

test "a lighter coast road still touches neither region" {
  map = resized_pair()
  full = line_through(map, "2,6.001 8,6.001", 0.0)
  for leeway in [0.0005, 0.001, 1.0] {
    piece = line_through(map, "2,6.001 8,6.001", leeway)
    expect piece.size < full.size / 2
    for it in map.regions {
      expect not piece.any(point => holds(it.polygons, point))
      for shore in edges(it.polygons) {
        expect not line_edges(piece).any(edge => edge.cuts(shore) or shore.cuts(edge))
      }
    }
  }
}

test "lighter districts still share their edge" {
  map = resized_pair()
  left = map.warp.carry_polygon(polygon("3,4 3,6 4,6 4,4"), 0.001).polygon.outline
  right = map.warp.carry_polygon(polygon("5,4 5,6 4,6 4,4 5,4"), 0.001).polygon.outline
  (top, bottom) = (carry(map, at(4.0, 6.0)), carry(map, at(4.0, 4.0)))
  shared = run(left, top, bottom)
  expect shared == run(right, top, bottom)
    and shared == line_through(map, "4,4 4,6", 0.001).reversed()
  expect 2 < shared.size < line_through(map, "4,4 4,6", 0.0).size / 2
}
