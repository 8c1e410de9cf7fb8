// Makes the counties of a large country, for the scripts.

import cartogram { Point, Polygon }

pub const counties_across = 55
const points_per_side = 8

// Bends a square lattice, so that its borders wiggle.
fn lattice_point(column: Int, row: Int) -> Point {
  (x, y) = (F64(column) / F64(points_per_side), F64(row) / F64(points_per_side))
  Point {
    x: x + 0.2 * (1.7 * y).sin() + 0.03 * (11.0 * y).sin(),
    y: y + 0.2 * (1.3 * x).sin() + 0.03 * (13.0 * x).sin(),
  }
}

pub fn county(column: Int, row: Int) -> Polygon {
  var outline = List<Point>(), x = column * points_per_side, y = row * points_per_side
  for (dx, dy) in [(1, 0), (0, 1), (-1, 0), (0, -1)] {
    for _ in 0..points_per_side {
      outline.push(lattice_point(x, y))
      (x, y) = (x + dx, y + dy)
    }
  }

  Polygon { outline }
}
