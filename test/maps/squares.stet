// Makes maps of unit squares. This isn't a .tests file, since the scripts use it too.

import cartogram { Point, Polygon, Region }

// The square in this column and row has all the value, as on an outbreak's first day.
pub fn outbreak(across: Int, column: Int, row: Int) -> List<Region> {
  List.filled_by(across * across, i => {
    (left, bottom) = (i % across, i / across)
    outline = [(0, 0), (1, 0), (1, 1), (0, 1)].map(((x, y)) => Point {
      x: F64(left + x),
      y: F64(bottom + y),
    })

    value = if (left, bottom) == (column, row) { 1.0 } else { 0.0 }
    Region { name: "square {i}", polygons: [Polygon { outline }], value }
  })
}
