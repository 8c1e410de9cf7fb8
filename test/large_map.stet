// Resizes a map the size of a large country's counties, and carries many points through its warp.

import cartogram { Frame, Point, Polygon, Region }
import random

const counties_across = 55
const points_per_side = 8

// Bends a square lattice, so that its borders wiggle.
fn lattice_point(column: Int, row: Int) -> Point {
  (x, y) = (F64(column) / F64(points_per_side), F64(row) / F64(points_per_side))
  Point {
    x: x + 0.2 * (1.7 * y).sin() + 0.03 * (11.0 * y).sin(),
    y: y + 0.2 * (1.3 * x).sin() + 0.03 * (13.0 * x).sin(),
  }
}

fn county(column: Int, row: Int) -> Polygon {
  var outline = List<Point>(), x = column * points_per_side, y = row * points_per_side
  for (dx, dy) in [(1, 0), (0, 1), (-1, 0), (0, -1)] {
    for _ in 0..points_per_side {
      outline.push(lattice_point(x, y))
      (x, y) = (x + dx, y + dy)
    }
  }

  Polygon { outline }
}

fn main() -> u8 {
  var rng = random.new(1), regions = List<Region>()
  for i in 0..counties_across * counties_across {
    polygon = county(i % counties_across, i / counties_across)
    regions.push(Region {
      name: "county {i}",
      polygons: [polygon],
      value: (1.5 * rng.normal()).exp(),
    })
  }

  size = F64(counties_across)
  frame = Frame { min: Point { x: -8.0, y: -8.0 }, max: Point { x: size + 8.0, y: size + 8.0 } }
  start = Clock.monotonic()
  map = cartogram.resize(regions, frame)
  resized = Clock.monotonic()

  var strays = 0
  for i, region in regions {
    for corner in region.polygons[0].outline {
      moved = map.warp.carry(corner) else panic("the map is in its frame")
      if not map.regions[i].polygons[0].outline.has(moved) { strays += 1 }
    }
  }

  Console.print("{map.ending} after {map.total_errors.size - 1} steps, in {resized - start}")
  Console.print("carried every corner in {Clock.monotonic() - resized}, and {strays} strayed")
  if map.ending == :within_tolerance and strays == 0 { 0 } else { 1 }
}
