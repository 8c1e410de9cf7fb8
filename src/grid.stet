// The map is kept on a fine grid of whole numbers, so that rounding can never give a wrong answer
// to which side of a line a point is on.

import vectors { Vec2, vec2 }
import ./shapes { Frame, Point, Problem }

// A cell is about a trillionth of the frame, and a product of three coordinates fits in an i128.
const grid_bits = 40

pub type Coordinate = Int where 0 <= it <= 1 << grid_bits
pub data GridPoint { x: Coordinate, y: Coordinate }

pub const farthest = GridPoint { x: 1 << grid_bits, y: 1 << grid_bits }

// Rounding to the grid can part a point from a border that it's on by nearly this many cells.
pub const max_rounding = 2.0

// Covers a frame, from (0, 0) to `far_corner`. A cell's size is a power of two and the origin is a
// multiple of it, so every grid point is exactly a Point, and what holds here holds for the caller.
pub type Grid { origin: Point, pub readonly cell: F64, pub readonly far_corner: GridPoint }

pub fn Grid.new(frame: Frame) -> Grid fails Problem {
  width = frame.max.x - frame.min.x
  height = frame.max.y - frame.min.y
  if not (width > 0.0 and height > 0.0 and (width * height).is_finite()) { fail :bad_frame }

  // Far from zero, floats are coarser than the finest grid, and the cells have to be as well.
  magnitude =
    max(max(frame.min.x.abs(), frame.max.x.abs()), max(frame.min.y.abs(), frame.max.y.abs()))
  cell = 1.0.ldexp(max(max(width, height).frexp().1 - grid_bits, magnitude.frexp().1 - 53))
  if not (cell * cell).is_finite() or cell * cell < F64.smallest_normal() { fail :bad_frame }

  // Rounding inward keeps every grid point inside the frame.
  origin = Point { x: -round_down(-frame.min.x, cell), y: -round_down(-frame.min.y, cell) }
  columns = ((round_down(frame.max.x, cell) - origin.x) / cell).to_int(1, 1 << grid_bits)
  rows = ((round_down(frame.max.y, cell) - origin.y) / cell).to_int(1, 1 << grid_bits)
  far_corner = GridPoint { x: columns else fail :bad_frame, y: rows else fail :bad_frame }
  Grid { origin, cell, far_corner }
}

// Returns the largest multiple of `cell` that isn't above `at`.
fn round_down(at: F64, cell: F64) -> F64 {
  // Dividing a tiny negative number can give zero.
  multiple = (at / cell).floor() * cell
  if multiple > at { multiple - cell } else { multiple }
}

// Returns the nearest grid point to a point of the frame.
pub fn Grid.nearest(self, point: Point) -> GridPoint {
  GridPoint {
    x: ((point.x - @origin.x) / @cell).round().to_int_clamped(0, @far_corner.x),
    y: ((point.y - @origin.y) / @cell).round().to_int_clamped(0, @far_corner.y),
  }
}

pub fn Grid.point(self, at: GridPoint) -> Point {
  Point { x: @origin.x + F64(at.x) * @cell, y: @origin.y + F64(at.y) * @cell }
}

pub fn Grid.points(self, path: [GridPoint]) -> List<Point> { path.map(at => @point(at)) }

// Returns the length of the frame's longer side, in cells.
pub fn Grid.longer_side(self) -> F64 { F64(max(@far_corner.x, @far_corner.y)) }

// Converts an area in cells to the caller's units.
pub fn Grid.area(self, cells: F64) -> F64 { cells * (@cell * @cell) }

// Returns twice the triangle's area. It's positive if a, b and c run counterclockwise, with y up.
pub fn turn(a: GridPoint, b: GridPoint, c: GridPoint) -> i128 {
  claim never panics

  // This is the shoelace formula.
  claim result == a.x * b.y - b.x * a.y + b.x * c.y - c.x * b.y + c.x * a.y - a.x * c.y

  i128(b.x - a.x) * (c.y - a.y) - i128(b.y - a.y) * (c.x - a.x)
}

// Says whether the angle at `apex` is over 90 degrees.
pub fn is_obtuse(a: GridPoint, apex: GridPoint, b: GridPoint) -> Bool {
  i128(a.x - apex.x) * (b.x - apex.x) + i128(a.y - apex.y) * (b.y - apex.y) < 0
}

pub fn GridPoint.to(self, other: GridPoint) -> Vec2<F64> {
  vec2(F64(other.x - @x), F64(other.y - @y))
}

// Returns none if the move would leave the grid.
pub fn GridPoint.moved(self, offset: Vec2<F64>) -> GridPoint? {
  GridPoint {
    x: try (F64(@x) + offset.x).round().to_int(0, 1 << grid_bits),
    y: try (F64(@y) + offset.y).round().to_int(0, 1 << grid_bits),
  }
}

// Returns the grid point that's nearest to some share of the way to another.
pub fn GridPoint.toward(self, other: GridPoint, share: F64) -> GridPoint? {
  claim if result is some(point) and other.x == @x { point.x == @x }
  claim if result is some(point) and other.y == @y { point.y == @y }

  proof stays_put(@x, share)
  proof stays_put(@y, share)
  @moved(@to(other).scale(share))
}

proof fn stays_put(at: Coordinate, share: F64) {
  claim if (F64(at) + F64(at - at) * share).round().to_int(0, 1 << grid_bits) is some(moved) {
    moved == at
  }
}

pub fn GridPoint.distance(self, other: GridPoint) -> F64 { @to(other).length() }

// Says whether `point` is inside the circle through a counterclockwise triangle. It's false if
// that's too close to call, so a loop that acts on it always makes real progress.
pub fn is_in_circle(a: GridPoint, b: GridPoint, c: GridPoint, point: GridPoint) -> Bool {
  (u, v, w) = (point.to(a), point.to(b), point.to(c))
  (uu, vv, ww) = (u.length_squared(), v.length_squared(), w.length_squared())
  depth = uu * v.cross(w) + vv * w.cross(u) + ww * u.cross(v)
  depth > 1e-14 * (uu * cross_size(v, w) + vv * cross_size(w, u) + ww * cross_size(u, v))
}

fn cross_size(u: Vec2<F64>, v: Vec2<F64>) -> F64 { (u.x * v.y).abs() + (u.y * v.x).abs() }

// Returns a key that sorts nearby points close together, by interleaving their top bits.
pub fn GridPoint.z_order(self) -> Int { spread_bits(@x >> 10) | (spread_bits(@y >> 10) << 1) }

fn spread_bits(number: Int) -> Int {
  var bits = (number | (number << 16)) & 0x0000_ffff_0000_ffff
  bits = (bits | (bits << 8)) & 0x00ff_00ff_00ff_00ff
  bits = (bits | (bits << 4)) & 0x0f0f_0f0f_0f0f_0f0f
  bits = (bits | (bits << 2)) & 0x3333_3333_3333_3333
  (bits | (bits << 1)) & 0x5555_5555_5555_5555
}

// Returns the grid point nearest to a blend of points. No weight is negative, and not all are zero.
pub fn weighted_mean(points: [GridPoint], weights: [i128]) -> GridPoint {
  require points.size == weights.size

  var x: i128 = 0, y: i128 = 0, total: i128 = 0
  for i, weight in weights {
    x += weight * points[i].x
    y += weight * points[i].y
    total += weight
  }

  GridPoint { x: Int((x + total / 2) / total), y: Int((y + total / 2) / total) }
}
