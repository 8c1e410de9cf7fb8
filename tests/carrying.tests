// Carries points, lines and polygons through the warp of one small map, and back.

import cartogram { Cartogram, Options, Point }
import /src/sketch { page, region, ring }
import ./plain { Edge, distance, edges, holds, line_edges }

const hair = 0.00001

fn west_and_east(west: F64 = 300.0, options: Options = Options {}) -> Cartogram {
  regions = [region("West", "3,4 5,4 5,6 3,6", west), region("East", "5,4 7,4 7,6 5,6", 100.0)]
  cartogram.resize(regions, page, options)
}

fn at(x: F64, y: F64) -> Point { Point { x, y } }

fn there(map: Cartogram, point: Point) -> Point {
  map.warp.carry(point) else panic("it's in the frame")
}

fn back(map: Cartogram, point: Point) -> Point {
  map.warp.carry_back(point) else panic("it's in the frame")
}

test "a point that's carried there and back, or back and there, ends where it began" {
  map = west_and_east()
  expect distance(there(map, at(6.0, 5.0)), at(6.0, 5.0)) > 0.1
  for point in ring("6,5 5,4 0,0 10,10 0,3 4,10 0.1,9.9") {
    expect distance(back(map, there(map, point)), point) <= hair
    expect distance(there(map, back(map, point)), point) <= hair
  }
}

test "a point outside the frame can't be carried back" {
  map = west_and_east()
  for x in [11.0, -1e-300, F64.nan()] { expect map.warp.carry_back(at(x, 5.0)) is none }
}

fn only(pieces: [List<Point>]) -> List<Point> {
  expect pieces.size == 1
  pieces[0]
}

test "a road across both regions follows the warp, and is the same either way" {
  map = west_and_east()
  road = Edge { a: at(1.0, 5.0), b: at(9.0, 5.0) }
  piece = only(map.warp.carry_line([road.a, road.b]))
  expect piece.first() == there(map, road.a) and piece.last() == there(map, road.b)
  expect only(map.warp.carry_line([road.b, road.a])) == piece.reversed()

  stretches = line_edges(piece)
  for i in 0..=1000 {
    spot = there(map, road.at(F64(i) / 1000.0))
    expect stretches.any(edge => edge.distance(spot) <= hair)
  }

  var passed: List<Text> = piece.map(point => {
    map.regions.first_where(it => holds(it.polygons, point))?.name else "sea"
  })

  passed.dedup()
  expect passed == ["sea", "West", "East", "sea"]
}

test "a coast road touches neither region, though a straight line between its ends would" {
  map = west_and_east()
  piece = only(map.warp.carry_line(ring("2,6.001 8,6.001")))
  for it in map.regions {
    expect not holds(it.polygons, piece[0])
    for shore in edges(it.polygons) {
      expect not line_edges(piece).any(edge => edge.cuts(shore) or shore.cuts(edge))
      expect not piece.has(shore.a)
    }
  }

  shortcut = Edge { a: piece[0], b: piece[piece.size - 1] }
  expect edges(map.regions[0].polygons).any(shore => shortcut.cuts(shore))
}

test "a river that runs off the map comes back in pieces" {
  map = west_and_east()
  pieces = map.warp.carry_line(ring("-5,2 5,2 5,-3 8,-3 8,2"))
  expect pieces.size == 2
  expect pieces[0].first() == there(map, at(0.0, 2.0))
  expect pieces[0].has(there(map, at(5.0, 2.0)))
  expect pieces[0].last() == there(map, at(5.0, 0.0))
  expect pieces[1].first() == there(map, at(8.0, 0.0))
  expect pieces[1].last() == there(map, at(8.0, 2.0))
}

test "the frame's sides count as inside" {
  map = west_and_east()
  line = ring("-1,0 11,0")
  piece = only(each(map.warp.carry_line(line), map.warp.carry_line_back(line)))
  expect piece == ring("0,0 10,0")
}

test "a line with no length in the frame gives no pieces" {
  map = west_and_east()
  for text in ["-1,-1 -1,11", "-1,1 1,-1", "5,-1 5,0 6,-1", "2,2 2,2", "2,2", ""] {
    expect map.warp.carry_line(ring(text)).is_empty()
    expect map.warp.carry_line_back(ring(text)).is_empty()
  }
}

test "a closed line stays closed, unless it's cut" {
  map = west_and_east()
  piece = only(map.warp.carry_line(ring("2,2 8,3 5,5 2,2")))
  expect piece.first() == piece.last()

  pieces = map.warp.carry_line(ring("2,2 18,3 5,5 2,2"))
  expect pieces.size == 2 and pieces[0].first() == pieces[1].last()
}

test "a line with a coordinate that isn't finite is refused" {
  map = west_and_east()
  for x in [F64.nan(), F64.infinity(), -F64.infinity()] {
    for line in [[at(1.0, 1.0), at(x, 1.0)], [at(-1.0, x), at(-1.0, 1.0)]] {
      expect map.warp.carry_line(line) fails :not_finite(_)
      expect map.warp.carry_line_back(line) fails :not_finite(_)
    }
  }
}

test "a map that took no steps adds no points to a line" {
  map = west_and_east(100.0)
  expect map.total_errors.size == 1
  expect only(map.warp.carry_line(ring("1,1 1,1 9,9"))) == ring("1,1 9,9")
  expect only(map.warp.carry_line_back(ring("1,1 1,1 9,9"))) == ring("1,1 9,9")
}

// Unless kinks are straightened, this one gets hundreds of thousands.
test "a line along a border gets about as many points as the border, even after many steps" {
  set_time_limit(120s)
  map = west_and_east(1e8)
  border = map.regions[1].polygons[0].outline
  expect only(map.warp.carry_line(ring("5,4 7,4 7,6 5,6 5,4"))).size < 2 * border.size
  expect only(map.warp.carry_line_back(border)).size < 2 * border.size
}
