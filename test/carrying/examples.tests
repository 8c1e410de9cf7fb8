// Carries points, lines and polygons through the warp of one small map, and back.

import cartogram { Polygon }
import ../helpers/carry { carry, only, run }
import ../helpers/plain { Edge, area, distance, edges, holds, line_edges, signed_area }
import ../helpers/sketch { at, polygon, ring }
import ../maps/west_and_east { east_square, resized_pair, west_square }

const hair = 0.00001

test "a point that's carried there and back, or back and there, ends where it began" {
  map = resized_pair()
  expect distance(carry(map, at(6.0, 5.0)), at(6.0, 5.0)) > 0.1
  for point in ring("6,5 5,4 0,0 10,10 0,3 4,10 0.1,9.9") {
    expect distance(carry(map, carry(map, point), :back), point) <= hair
    expect distance(carry(map, carry(map, point, :back)), point) <= hair
  }
}

test "a point outside the frame can't be carried back" {
  map = resized_pair()
  for x in [11.0, -1e-300, F64.nan()] { expect map.warp.carry_back(at(x, 5.0)) is none }
}

test "a road across both regions follows the warp, and is the same either way" {
  map = resized_pair()
  road = Edge { a: at(1.0, 5.0), b: at(9.0, 5.0) }
  piece = only(map.warp.carry_line([road.a, road.b]))
  expect piece.first() == carry(map, road.a) and piece.last() == carry(map, road.b)
  expect only(map.warp.carry_line([road.b, road.a])) == piece.reversed()

  stretches = line_edges(piece)
  for i in 0..=1000 {
    spot = carry(map, road.at(F64(i) / 1000.0))
    expect stretches.any(edge => edge.distance(spot) <= hair)
  }

  var passed: List<Text> = piece.map(point => {
    map.regions.first_where(it => holds(it.polygons, point))?.name else "sea"
  })

  passed.dedup()
  expect passed == ["sea", "West", "East", "sea"]
}

test "a coast road touches neither region, though a straight line between its ends would" {
  map = resized_pair()
  piece = only(map.warp.carry_line(ring("2,6.001 8,6.001")))
  for it in map.regions {
    expect not holds(it.polygons, piece[0])
    for shore in edges(it.polygons) {
      expect not line_edges(piece).any(edge => edge.cuts(shore) or shore.cuts(edge))
      expect not piece.has(shore.a)
    }
  }

  shortcut = Edge { a: piece[0], b: piece[piece.size - 1] }
  expect edges(map.regions[0].polygons).any(shore => shortcut.cuts(shore))
}

test "a river that runs off the map comes back in pieces" {
  map = resized_pair()
  pieces = map.warp.carry_line(ring("-5,2 5,2 5,-3 8,-3 8,2"))
  expect pieces.size == 2
  expect pieces[0].first() == carry(map, at(0.0, 2.0))
  expect pieces[0].has(carry(map, at(5.0, 2.0)))
  expect pieces[0].last() == carry(map, at(5.0, 0.0))
  expect pieces[1].first() == carry(map, at(8.0, 0.0))
  expect pieces[1].last() == carry(map, at(8.0, 2.0))
}

test "the frame's sides count as inside" {
  map = resized_pair()
  line = ring("-1,0 11,0")
  piece = only(each(map.warp.carry_line(line), map.warp.carry_line_back(line)))
  expect piece == ring("0,0 10,0")
}

test "a line with no length in the frame gives no pieces" {
  map = resized_pair()
  for text in ["-1,-1 -1,11", "-1,1 1,-1", "5,-1 5,0 6,-1", "2,2 2,2", "2,2", ""] {
    expect map.warp.carry_line(ring(text)).is_empty()
    expect map.warp.carry_line_back(ring(text)).is_empty()
  }
}

test "a closed line stays closed, unless it's cut" {
  map = resized_pair()
  piece = only(map.warp.carry_line(ring("2,2 8,3 5,5 2,2")))
  expect piece.first() == piece.last()

  pieces = map.warp.carry_line(ring("2,2 18,3 5,5 2,2"))
  expect pieces.size == 2 and pieces[0].first() == pieces[1].last()
}

test "a line with a coordinate that isn't finite is refused" {
  map = resized_pair()
  for x in [F64.nan(), F64.infinity(), -F64.infinity()] {
    for line in [[at(1.0, 1.0), at(x, 1.0)], [at(-1.0, x), at(-1.0, 1.0)]] {
      expect map.warp.carry_line(line) fails :not_finite(_)
      expect map.warp.carry_line_back(line) fails :not_finite(_)
    }
  }
}

test "a map that took no steps adds no points to a line" {
  map = resized_pair(100.0)
  expect map.total_errors.size == 1
  expect only(map.warp.carry_line(ring("1,1 1,1 9,9"))) == ring("1,1 9,9")
  expect only(map.warp.carry_line_back(ring("1,1 1,1 9,9"))) == ring("1,1 9,9")
}

// Unless kinks are straightened, this one gets hundreds of thousands.
test "a line along a border gets about as many points as the border, even after many steps" {
  set_time_limit(120s)
  map = resized_pair(1e8)
  border = map.regions[1].polygons[0].outline
  expect only(map.warp.carry_line(ring("{east_square} 5,4"))).size < 2 * border.size
  expect only(map.warp.carry_line_back(border)).size < 2 * border.size
}

test "districts keep their form, share their edge and add up to their region" {
  map = resized_pair()
  left = map.warp.carry_polygon(polygon("3,4 3,6 4,6 4,4"))
  right = map.warp.carry_polygon(polygon("5,4 5,6 4,6 4,4 5,4"))
  (open, closed) = (left.polygon.outline, right.polygon.outline)
  expect open[0] == carry(map, at(3.0, 4.0)) and open.last() != open[0] and signed_area(open) < 0.0
  expect closed[0] == carry(map, at(5.0, 4.0)) and closed.last() == closed[0]
  expect signed_area(closed) > 0.0

  (top, bottom) = (carry(map, at(4.0, 6.0)), carry(map, at(4.0, 4.0)))
  expect run(open, top, bottom).size > 2 and run(open, top, bottom) == run(closed, top, bottom)
  expect (left.area + right.area).is_near(map.regions[0].area, 1e-9)
}

test "a closing edge is carried like any other, whichever way it runs" {
  map = resized_pair()
  given = ring(each("4,4 5,4 5,6 4,6", "4,6 5,6 5,4 4,4"))
  outline = map.warp.carry_polygon(Polygon { outline: given }).polygon.outline
  expect outline + [outline[0]] == only(map.warp.carry_line(given + [given[0]]))
}

test "a polygon's area is its outline's, less its holes'" {
  map = resized_pair()
  sea = map.warp.carry_polygon(polygon("0,0 10,0 10,10 0,10 / {west_square}"))
  expect sea.area.is_near(100.0 - map.regions[0].area, 1e-9)
  expect sea.area.is_near(area([sea.polygon]), 1e-12)
}

test "a resized region is carried back to where it was" {
  map = resized_pair()
  east = map.warp.carry_polygon_back(map.regions[1].polygons[0])
  square = edges([polygon(east_square)])
  for edge in edges([east.polygon]) {
    expect square.any(side => side.distance(edge.a) <= hair and side.distance(edge.b) <= hair)
  }

  expect east.area.is_near(4.0, 1e-9)
}

test "a polygon with a point outside the frame is refused, and the first is given" {
  map = resized_pair()
  for text in ["9,4 11,5 9,6", "9,4 11,5 12,6 / 13,5", "1,1 9,1 9,9 / 5,4 11,5 6,5"] {
    expect map.warp.carry_polygon(polygon(text)) fails :outside_frame(it) and it == at(11.0, 5.0)
    expect map.warp.carry_polygon_back(polygon(text)) fails :outside_frame(it)
      and it == at(11.0, 5.0)
  }
}

test "a polygon with a coordinate that isn't finite is refused" {
  map = resized_pair()
  bad = ring("1,1 2,1") + [at(2.0, each(F64.nan(), F64.infinity()))]
  for it in [Polygon { outline: bad }, Polygon { outline: ring("0,0 9,0 9,9"), holes: [bad] }] {
    expect map.warp.carry_polygon(it) fails :not_finite(_)
    expect map.warp.carry_polygon_back(it) fails :not_finite(_)
  }
}

test "a ring that has repeats or no area keeps its form" {
  map = resized_pair(100.0)
  (given, expected) = each(
    ("", ""),
    ("2,2", "2,2"),
    ("2,2 2,2 2,2", "2,2 2,2"),
    ("2,2 3,3", "2,2 3,3"),
    ("2,2 2,2 3,2 3,2 3,3 2,2 2,2", "2,2 3,2 3,3 2,2"),
    ("2,2 3,2 3,3 2,2.000000000000001", "2,2 3,2 3,3 2,2"),
  )

  carried = map.warp.carry_polygon(polygon("{given} / {given}"))
  expect carried.polygon == polygon("{expected} / {expected}") and carried.area == 0.0
}
