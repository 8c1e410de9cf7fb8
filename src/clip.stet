// Cuts a line at the frame's sides.

import ./exact { exact, fraction_bits }
import ./shapes { Frame, Point }

// Returns the parts of a line that are in the frame, in order. Its coordinates have to be finite.
// A part may repeat points, and one that only touches the frame has no length.
pub fn clip(line: [Point], frame: Frame) -> List<List<Point>> {
  var parts = List<List<Point>>()
  for i in 1..line.size {
    (from, to) = (line[i - 1], line[i])
    start = entry(from, to, frame) else continue
    end = entry(to, from, frame) else panic("the edge meets the frame")
    if i == 1 or not frame.has(from) { parts.push([start]) }
    parts[parts.size - 1].push(end)
  }

  parts
}

// Returns the first point of an edge that's in the frame.
fn entry(from: Point, to: Point, frame: Frame) -> Point? {
  if frame.has(from) { return from }

  mirror = Frame { min: mirrored(frame.min), max: mirrored(frame.max) }
  upright_entry(from, to, frame)
    else upright_entry(mirrored(from), mirrored(to), mirror).map(point => mirrored(point))
}

fn mirrored(point: Point) -> Point { Point { x: point.y, y: point.x } }

// Returns where an edge comes in through the frame's left or right side. The arithmetic is exact,
// since with floats, an edge whose ends are far away would be cut in the wrong place.
fn upright_entry(from: Point, to: Point, frame: Frame) -> Point? {
  x = from.x.clamp(frame.min.x, frame.max.x)
  if not (from.x < x <= to.x or to.x <= x < from.x) { return none }

  (behind, ahead) = (exact(x).sub(exact(from.x)).abs(), exact(to.x).sub(exact(x)).abs())
  width = behind.add(ahead)
  y_times_width = exact(from.y).mul(ahead).add(exact(to.y).mul(behind))
  if y_times_width.compare(exact(frame.min.y).mul(width)) < 0 { return none }
  if y_times_width.compare(exact(frame.max.y).mul(width)) > 0 { return none }

  y = y_times_width.divide_to_float(width.shl(fraction_bits)) else panic("it's in the frame")
  Point { x, y }
}
