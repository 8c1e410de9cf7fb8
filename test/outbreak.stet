// Resizes large maps of squares on which one has all the value, as on an outbreak's first day.

import cartogram { Frame, Point, Polygon, Region }

fn squares(across: Int, first_case: Int) -> List<Region> {
  List.filled_by(across * across, i => {
    (column, row) = (i % across, i / across)
    outline = [(0, 0), (1, 0), (1, 1), (0, 1)].map(((x, y)) => Point {
      x: F64(column + x),
      y: F64(row + y),
    })

    value = if column == first_case and row == first_case { 1.0 } else { 0.0 }
    Region { name: "square {i}", polygons: [Polygon { outline }], value }
  })
}

// Says whether a map reaches its targets with about as much work as any other of its size. Time and
// memory go with the steps and the points, which don't depend on the machine.
pub fn is_resized_briskly(regions: [Region], low: F64, high: F64) -> Bool {
  frame = Frame { min: Point { x: low, y: low }, max: Point { x: high, y: high } }
  start = Clock.monotonic()
  map = cartogram.resize(regions, frame)
  time = Clock.monotonic() - start

  (steps, points) =
    (map.total_errors.size - 1, map.regions.sum(region => region.polygons[0].outline.size))
  Console.print("{regions.size} regions: {map.ending} in {steps} steps, {points} points, {time}")
  map.ending == :within_tolerance and steps <= 40 and points <= 350_000
}

fn main() -> u8 {
  for (across, first_case, margin) in [(30, 0, 0.0), (41, 20, 8.0), (55, 27, 8.0)] {
    if not is_resized_briskly(squares(across, first_case), -margin, F64(across) + margin) {
      return 1
    }
  }

  0
}
