// Maps whose shape makes a careless method take far longer than their size would suggest. Each of
// these tests would then run past its limit.

import cartogram { Point, Polygon, Region }
import ../helpers/sketch { page }

// Returns points along a curve, as its parameter goes from 0 to 1.
fn curve(pieces: Int, at: fn(F64) -> Point) -> List<Point> {
  List.filled_by(pieces + 1, i => at(F64(i) / F64(pieces)))
}

// Returns the region between a shore, which runs from y = 1 to y = 9, and an upright line.
fn bank(shore: List<Point>, x: F64, value: F64) -> Region {
  outline = shore + [Point { x, y: 9.0 }, Point { x, y: 1.0 }]
  Region { name: "bank", polygons: [Polygon { outline }], value }
}

test "finely drawn shores that face each other across a canal" {
  regions = [
    bank(curve(12_000, t => Point { x: 5.0, y: 1.0 + 8.0 * t }), 1.0, 1.0),
    bank(curve(12_000, t => Point { x: 5.01, y: 1.0 + 8.0 * t }), 9.0, 1.2),
  ]

  expect cartogram.resize(regions, page).ending == :within_tolerance
}

test "one long edge beside a finely drawn curve" {
  shore = curve(100_000, t => Point { x: 5.001 + 0.2 * (t - 0.5).powi(2), y: 9.0 - 8.0 * t })
  regions = [
    bank(curve(1, t => Point { x: 5.0, y: 1.0 + 8.0 * t }), 1.0, 1.0),
    bank(shore.reversed(), 9.0, 1.0),
  ]

  expect cartogram.resize(regions, page).ending == :within_tolerance
}
