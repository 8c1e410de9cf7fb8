// Carries points, lines and polygons through the warp of one small map, and back.

import cartogram { Cartogram, Options, Point }
import /src/sketch { page, region, ring }
import ./plain { distance }

const hair = 0.00001

fn west_and_east(west: F64 = 300.0, options: Options = Options {}) -> Cartogram {
  regions = [region("West", "3,4 5,4 5,6 3,6", west), region("East", "5,4 7,4 7,6 5,6", 100.0)]
  cartogram.resize(regions, page, options)
}

fn at(x: F64, y: F64) -> Point { Point { x, y } }

fn there(map: Cartogram, point: Point) -> Point {
  map.warp.carry(point) else panic("it's in the frame")
}

fn back(map: Cartogram, point: Point) -> Point {
  map.warp.carry_back(point) else panic("it's in the frame")
}

test "a point that's carried there and back, or back and there, ends where it began" {
  map = west_and_east()
  expect distance(there(map, at(6.0, 5.0)), at(6.0, 5.0)) > 0.1
  for point in ring("6,5 5,4 0,0 10,10 0,3 4,10 0.1,9.9") {
    expect distance(back(map, there(map, point)), point) <= hair
    expect distance(there(map, back(map, point)), point) <= hair
  }
}

test "a point outside the frame can't be carried back" {
  map = west_and_east()
  for x in [11.0, -1e-300, F64.nan()] { expect map.warp.carry_back(at(x, 5.0)) is none }
}
