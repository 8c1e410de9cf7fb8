// Raises `snap` on maps that have no overlaps, or only slivers.

import cartogram { Options, Point, Polygon, Region }
import /src/sketch { page, region }
import ./plain { contact }
import ./shards { shards }

test "corners that crowd within `snap` of each other's edges don't make an overlap" {
  regions = [
    region("North", "3,5 7,5 7,7 3,7"),
    region("Left", "3,5 5,5 5.01,4.99 6,4 3,4"),
    region("Right", "5,5 5.012,5 7,5 7,4 6,4 5.01,4.99"),
  ]

  map = cartogram.resize(regions, page, Options { snap: each(0.0, 0.0009, 0.001, 0.0011, 0.002) })
  expect map.ending == :within_tolerance
  for i, area in [8.0, 2.5, 1.5] {
    expect (map.regions[i].original_area - area).abs() <= 0.05
    expect contact(map.regions[i].polygons, map.regions[(i + 1) % 3].polygons) == :along_border
  }
}

fn moved(regions: [Region], move: fn(Point) -> Point) -> List<Region> {
  regions.map(it => Region {
    ..it,
    polygons: it.polygons.map(polygon => Polygon {
      outline: polygon.outline.map(point => move(point)),
      holes: polygon.holes.map(hole => hole.map(point => move(point))),
    }),
  })
}

fn to_thousandths(point: Point) -> Point {
  Point { x: (point.x * 1000.0).round() / 1000.0, y: (point.y * 1000.0).round() / 1000.0 }
}

test "a detailed map is accepted at a raised `snap`, and so is a rounded copy" {
  set_time_limit(120s)
  regions = shards(each(0..6), 50, 0.005)
  expect cartogram.resize(regions, page, Options { max_steps: 0 }) succeeds
  for snap in [0.00015, 0.0003, 0.001] {
    for given in [regions, moved(regions, to_thousandths)] {
      expect cartogram.resize(given, page, Options { snap, max_steps: 0 }) succeeds
    }
  }
}

test "a real overlap is refused at a raised `snap`" {
  west = region("West", each("3,4 5.1,4 5.1,6 3,6", "3,4 5,4 5.1,6 3,6"))
  regions = [west, region("East", "5,4 7,4 7,6 5,6")]
  expect cartogram.resize(regions, page, Options { snap: 0.001 }) fails :overlap("West", "East", _)
}
