// Resizes large maps of squares on which one has all the value, as on an outbreak's first day.

import cartogram { Frame, Point, Region }
import ./maps/squares { outbreak }

// Says whether a map reaches its targets with about as much work as any other of its size. Time and
// memory go with the steps and the points, which don't depend on the machine.
pub fn is_resized_briskly(regions: [Region], low: F64, high: F64) -> Bool {
  frame = Frame { min: Point { x: low, y: low }, max: Point { x: high, y: high } }
  start = Clock.monotonic()
  map = cartogram.resize(regions, frame)
  time = Clock.monotonic() - start

  (steps, points) =
    (map.total_errors.size - 1, map.regions.sum(region => region.polygons[0].outline.size))
  Console.print("{regions.size} regions: {map.ending} in {steps} steps, {points} points, {time}")
  map.ending == :within_tolerance and steps <= 40 and points <= 350_000
}

fn main() -> u8 {
  for (across, first_case, margin) in [(30, 0, 0.0), (41, 20, 8.0), (55, 27, 8.0)] {
    if not is_resized_briskly(
      outbreak(across, first_case, first_case),
      -margin,
      F64(across) + margin,
    ) {
      return 1
    }
  }

  0
}
