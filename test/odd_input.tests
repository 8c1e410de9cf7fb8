// Whatever a caller passes is either refused or resized soundly.

import cartogram { Options, Point, Polygon, Region }
import random
import ./helpers/carry { carry }
import ./helpers/plain { Edge, area, distance, edges, holds, line_edges }
import ./helpers/sketch { square_frame }

// A few rings on so few places often cross, overlap, double back or have no area.
fn scribbles(seed: Int) -> List<Region> {
  var rng = random.new(seed), regions = List<Region>()
  for i in 0..1 + rng.below(3) {
    var rings = List<List<Point>>()
    for _ in 0..1 + rng.below(5) / 4 {
      var ring = List<Point>()
      for _ in 0..3 + rng.below(3) {
        ring.push(Point { x: F64(rng.below(5)), y: F64(rng.below(5)) })
      }

      rings.push(ring)
    }

    polygon = Polygon { outline: rings[0], holes: copy rings[1..] }
    regions.push(Region { name: "r{i}", polygons: [polygon], value: 1.0 + 9.0 * rng.float() })
  }

  regions
}

test "scribbles are refused, or else make a map" (seed: Int) {
  for offset in 0..20 {
    options = Options { detail: 4, snap: if offset % 2 == 0 { 0.0 } else { 0.011 * F64(offset) } }
    map = cartogram.resize(scribbles(seed +% offset), square_frame(0.0, 4.0), options) catch _ {
      continue
    }

    all = map.regions.flat_map(region => edges(region.polygons))
    expect not all.any(edge => all.any(other => edge.cuts(other)))
    expect map.regions.all(region => region.area.is_near(area(region.polygons), 1e-9))
    for i in 0..256 {
      spot = Point { x: F64(i % 16) / 4.0 + 0.0625, y: F64(i / 16) / 4.0 + 19.0 / 128.0 }
      expect map.regions.count(region => holds(region.polygons, spot)) <= 1
    }
  }
}

test "scribbles that make a map don't overlap at any `snap`" (seed: Int) {
  for offset in 0..40 {
    (regions, frame) = (scribbles(seed +% offset), square_frame(0.0, 4.0))
    _ = cartogram.resize(regions, frame, Options { max_steps: 0 }) catch _ { continue }
    for snap in [0.0, 0.05, 0.125, 0.2, 0.25, 0.4, 1.0] {
      _ = cartogram.resize(regions, frame, Options { max_steps: 0, snap }) catch problem {
        expect problem is :no_area(_)
      }
    }
  }
}

fn halves(low: F64, high: F64, left: F64?, right: F64?) -> List<Region> {
  (a, b) = (Point { x: low, y: low }, Point { x: high, y: high })
  [
    Region {
      name: "left",
      polygons: [Polygon { outline: [a, b, Point { x: low, y: high }] }],
      value: left,
    },
    Region {
      name: "right",
      polygons: [Polygon { outline: [a, b, Point { x: high, y: low }] }],
      value: right,
    },
  ]
}

test "any values and any square frame give a real answer or none" (
  low: F64,
  high: F64,
  left: F64?,
  right: F64?,
) {
  options = Options { detail: 4, max_steps: 10, on_missing: :keep_area }
  map = cartogram.resize(halves(low, high, left, right), square_frame(low, high), options) catch _ {
    return
  }

  expect map.regions.all(it => it.area > 0.0 and it.area.is_finite() and not it.error.is_nan())
  expect map.total_errors.all(error => 0.0 <= error <= 2.0)
}

test "the units and the origin don't matter" {
  (low, high) = each((0.0, 1e-100), (-1e100, 1e100), (5e6, 5000000.01), (-180.0, -179.0))
  map = cartogram.resize(halves(low, high, 1.0, 4.0), square_frame(low, high), Options {
    detail: 8,
  })

  expect map.ending == :within_tolerance
  expect (map.regions[1].area / map.regions[0].area).is_near(4.0, 0.1)
}

test "a target that can't be reached is reported as it is" {
  options = Options { detail: 4, max_steps: 10_000 }
  map = cartogram.resize(halves(1.0, 2.0, 1e-30, 1.0), square_frame(0.0, 3.0), options)
  expect map.ending == :stalled
  expect map.regions[0].error > 1.0 and map.regions[1].error.abs() < 0.01
}

test "any line in any square frame is refused, or else stays in the frame" (
  low: F64,
  high: F64,
  line: List<Point>,
) {
  frame = square_frame(low, high)
  map = cartogram.resize(halves(low, high, 1.0, 4.0), frame, Options { detail: 4 }) catch _ {
    return
  }

  through = [frame.min] + line + [frame.max]
  pieces = (map.warp.carry_line(through) + map.warp.carry_line_back(through)) catch _ {
    expect line.any(point => not (point.x.is_finite() and point.y.is_finite()))
    return
  }

  expect pieces.all(piece => piece.size >= 2 and piece.all(point => frame.has(point)))
}

test "the units and the origin don't matter to a line" {
  (low, high) = each((0.0, 1e-100), (-1e100, 1e100), (5e6, 5000000.01), (-180.0, -179.0))
  map = cartogram.resize(halves(low, high, 1.0, 4.0), square_frame(low, high), Options {
    detail: 8,
  })

  hair = (high - low) / 1e6
  road = Edge { a: Point { x: low, y: high }, b: Point { x: high, y: low } }
  [piece] = map.warp.carry_line([road.at(-1.0), road.at(2.0)]) else panic("it crosses once")
  for i in 1..100 {
    place = road.at(F64(i) / 100.0)
    spot = carry(map, place)
    expect line_edges(piece).any(edge => edge.distance(spot) <= hair)
    expect map.warp.carry_back(spot) is some(origin) and distance(origin, place) <= hair
  }
}
