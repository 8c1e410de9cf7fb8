// Carries lines through the warp of one small map, and back.

import ../helpers/carry { carry, only }
import ../helpers/plain { Edge, edges, holds, line_edges }
import ../helpers/sketch { at, hair, ring }
import ../maps/west_and_east { east_square, resized_pair }

test "a road across both regions follows the warp, and is the same either way" {
  map = resized_pair()
  road = Edge { a: at(1.0, 5.0), b: at(9.0, 5.0) }
  piece = only(map.warp.carry_line([road.a, road.b]))
  expect piece.first() == carry(map, road.a) and piece.last() == carry(map, road.b)
  expect only(map.warp.carry_line([road.b, road.a])) == piece.reversed()

  stretches = line_edges(piece)
  for i in 0..=1000 {
    spot = carry(map, road.at(F64(i) / 1000.0))
    expect stretches.any(edge => edge.distance(spot) <= hair)
  }

  var passed: List<Text> = piece.map(point => {
    map.regions.first_where(it => holds(it.polygons, point))?.name else "sea"
  })

  passed.dedup()
  expect passed == ["sea", "West", "East", "sea"]
}

test "a coast road touches neither region, though a straight line between its ends would" {
  map = resized_pair()
  piece = only(map.warp.carry_line(ring("2,6.001 8,6.001")))
  for it in map.regions {
    expect not holds(it.polygons, piece[0])
    for shore in edges(it.polygons) {
      expect not line_edges(piece).any(edge => edge.cuts(shore) or shore.cuts(edge))
      expect not piece.has(shore.a)
    }
  }

  shortcut = Edge { a: piece[0], b: piece[piece.size - 1] }
  expect edges(map.regions[0].polygons).any(shore => shortcut.cuts(shore))
}

test "a river that runs off the map comes back in pieces" {
  map = resized_pair()
  pieces = map.warp.carry_line(ring("-5,2 5,2 5,-3 8,-3 8,2"))
  expect pieces.size == 2
  expect pieces[0].first() == carry(map, at(0.0, 2.0))
  expect pieces[0].has(carry(map, at(5.0, 2.0)))
  expect pieces[0].last() == carry(map, at(5.0, 0.0))
  expect pieces[1].first() == carry(map, at(8.0, 0.0))
  expect pieces[1].last() == carry(map, at(8.0, 2.0))
}

test "the frame's sides count as inside" {
  map = resized_pair()
  line = ring("-1,0 11,0")
  piece = only(each(map.warp.carry_line(line), map.warp.carry_line_back(line)))
  expect piece == ring("0,0 10,0")
}

test "a line with no length in the frame gives no pieces" {
  map = resized_pair()
  for text in ["-1,-1 -1,11", "-1,1 1,-1", "5,-1 5,0 6,-1", "2,2 2,2", "2,2", ""] {
    expect map.warp.carry_line(ring(text)).is_empty()
    expect map.warp.carry_line_back(ring(text)).is_empty()
  }
}

test "a closed line stays closed, unless it's cut" {
  map = resized_pair()
  piece = only(map.warp.carry_line(ring("2,2 8,3 5,5 2,2")))
  expect piece.first() == piece.last()

  pieces = map.warp.carry_line(ring("2,2 18,3 5,5 2,2"))
  expect pieces.size == 2 and pieces[0].first() == pieces[1].last()
}

test "a line with a coordinate that isn't finite is refused" {
  map = resized_pair()
  for x in [F64.nan(), F64.infinity(), -F64.infinity()] {
    for line in [[at(1.0, 1.0), at(x, 1.0)], [at(-1.0, x), at(-1.0, 1.0)]] {
      expect map.warp.carry_line(line) fails :not_finite(_)
      expect map.warp.carry_line_back(line) fails :not_finite(_)
    }
  }
}

test "a map that took no steps adds no points to a line" {
  map = resized_pair(100.0)
  expect map.total_errors.size == 1
  expect only(map.warp.carry_line(ring("1,1 1,1 9,9"))) == ring("1,1 9,9")
  expect only(map.warp.carry_line_back(ring("1,1 1,1 9,9"))) == ring("1,1 9,9")
}

// Unless kinks are straightened, this one gets hundreds of thousands.
test "a line along a border gets about as many points as the border, even after many steps" {
  set_time_limit(120s)
  map = resized_pair(1e8)
  border = map.regions[1].polygons[0].outline
  expect only(map.warp.carry_line(ring("{east_square} 5,4"))).size < 2 * border.size
  expect only(map.warp.carry_line_back(border)).size < 2 * border.size
}
