// A Delaunay mesh of triangles that covers the frame exactly once.
//
// Triangle t has the sides 3t, 3t + 1 and 3t + 2, which run counterclockwise. An edge between two
// triangles is a side of each, and those two sides are twins.

import random
import ./gap { fill_gap }
import ./grid { GridPoint, is_in_circle, turn }

// A side along the frame has no twin. Indexes are narrow because a warp keeps several meshes.
data Side { from: u32, twin: u32?, is_border: Bool = false }

pub type Mesh {
  pub readonly points: List<GridPoint>,
  sides: List<Side>,
  // For each point, one of the sides that start there.
  exits: List<u32>,
}

// Covers the frame from (0, 0) to `far_corner`. The points have to be distinct and keep their
// indexes.
pub fn Mesh.new(points: [GridPoint], far_corner: GridPoint) -> Mesh {
  claim points.is_prefix_of(result.points)

  var all = copy points
  frame_corners = [
    GridPoint { x: 0, y: 0 },
    GridPoint { x: far_corner.x, y: 0 },
    far_corner,
    GridPoint { x: 0, y: far_corner.y },
  ]

  for point in frame_corners { all.push_unique(point) }
  [a, b, c, d] =
    frame_corners.filter_map(point => all.find(point)) else panic("they were just added")

  var mesh = Mesh { exits: List.filled(all.size, u32(0)), points: all, sides: [] }
  (lower, upper) = (mesh.new_triangle(), mesh.new_triangle())
  mesh.write(lower, [open_side(a), open_side(b), inner_side(c, 3 * upper + 2)])
  mesh.write(upper, [open_side(c), open_side(d), inner_side(a, 3 * lower + 2)])

  var near = lower
  for point in insertion_order(points) {
    if frame_corners.has(points[point]) { continue }
    near = mesh.locate(points[point], near, mesh.points)
    mesh.insert(point, near)
  }

  mesh
}

// Points that come in order along a border would each redo much of the mesh, and points in a random
// order would each need a long walk. So they come in random batches, each sorted by place.
fn insertion_order(points: [GridPoint]) -> List<Int> {
  var order = List.filled_by(points.size, i => i), rng = random.new(0), end = points.size
  rng.shuffle(edit order)
  while end > 0 {
    order[end / 4..end].sort_by_int(i => points[i].z_order())
    end /= 4
  }

  order
}

pub fn next(side: Int) -> Int {
  if side % 3 == 2 { side - 2 } else { side + 1 }
}

pub fn previous(side: Int) -> Int {
  if side % 3 == 0 { side + 2 } else { side - 1 }
}

pub fn Mesh.side_count(self) -> Size { @sides.size }
pub fn Mesh.triangle_count(self) -> Size { @sides.size / 3 }
pub fn Mesh.from(self, side: Int) -> Int { @sides[side].from }
pub fn Mesh.to(self, side: Int) -> Int { @from(next(side)) }
pub fn Mesh.opposite(self, side: Int) -> Int { @from(previous(side)) }
pub fn Mesh.twin(self, side: Int) -> Int? { Int(try @sides[side].twin) }
pub fn Mesh.is_border(self, side: Int) -> Bool { @sides[side].is_border }

pub fn Mesh.length(self, side: Int) -> F64 { @points[@from(side)].distance(@points[@to(side)]) }

pub fn Mesh.corners(self, triangle: Int) -> [Int; 3] {
  [@from(3 * triangle), @from(3 * triangle + 1), @from(3 * triangle + 2)]
}

// Returns twice a triangle's area if the points were at `points`. It's negative if it turned over.
pub fn Mesh.twice_area(self, triangle: Int, points: [GridPoint]) -> i128 {
  first = 3 * triangle
  turn(points[@from(first)], points[@from(first + 1)], points[@from(first + 2)])
}

// Returns a triangle that would hold a point of the frame if the mesh's points were at `points`, by
// walking to it from the triangle `near`.
pub fn Mesh.locate(self, point: GridPoint, near: Int, points: [GridPoint]) -> Int {
  // A walk that always tried the sides in one order could go round in a circle.
  var triangle = near, dice: u64 = 1
  loop {
    dice = dice *% 6364136223846793005 +% 1442695040888963407
    first = 3 * triangle + Int(dice >> 33) % 3
    side = [first, next(first), previous(first)].first_where(side => {
      turn(points[@from(side)], points[@to(side)], point) < 0
    })

    triangle = (@twin(side else return triangle) else panic("the point is in the frame")) / 3
  }
}

// The result is positive on the side's left, which is where its triangle is.
fn Mesh.turn_to(self, side: Int, point: GridPoint) -> i128 {
  turn(@points[@from(side)], @points[@to(side)], point)
}

fn Mesh.insert(edit self, point: Int, triangle: Int) {
  first = 3 * triangle
  for side in first..first + 3 {
    if @turn_to(side, @points[point]) == 0 { return @insert_on_edge(point, side) }
  }

  (ab, bc, ca) = (@sides[first], @sides[first + 1], @sides[first + 2])
  (second, third) = (3 * @new_triangle(), 3 * @new_triangle())
  @write(triangle, [ab, inner_side(bc.from, second + 2), inner_side(point, third + 1)])
  @write(second / 3, [bc, inner_side(ca.from, third + 2), inner_side(point, first + 1)])
  @write(third / 3, [ca, inner_side(ab.from, first + 2), inner_side(point, second + 1)])
  @restore_delaunay([first, second, third])
}

// Adds a point at some share of the way along a side, and returns its index. That place may be
// between grid points, so this returns none if the nearest one would fold a very thin triangle.
pub fn Mesh.split(edit self, side: Int, share: F64) -> Int? {
  claim if result is none { @points == old @points }
  claim if result is some(point) {
    (from, to) = ((old self).from(side), (old self).to(side))
    max(from, to) < point == (old @points).size
      and @points == old @points + [@points[point]]
      and (if @points[from].x == @points[to].x { @points[point].x == @points[from].x })
      and (if @points[from].y == @points[to].y { @points[point].y == @points[from].y })
  }

  (a, b) = (@points[@from(side)], @points[@to(side)])
  place = try a.toward(b, share)
  if not @can_halve(side, place) { return none }
  if @twin(side) is some(twin) and not @can_halve(twin, place) { return none }

  point = @points.size
  @points.push(place)
  @exits.push(0)
  @insert_on_edge(point, side)
  point
}

fn Mesh.can_halve(self, side: Int, point: GridPoint) -> Bool {
  @turn_to(next(side), point) > 0 and @turn_to(previous(side), point) > 0
}

fn Mesh.insert_on_edge(edit self, point: Int, side: Int) {
  twin = @twin(side)
  (start, end) = @halve_triangle(side, point)
  var outer: List<Int> = [previous(start), next(end)]
  if twin is some(other) {
    (other_start, other_end) = @halve_triangle(other, point)
    @make_twins(start, other_end)
    @make_twins(end, other_start)
    outer.extend([previous(other_start), next(other_end)])
  }

  @restore_delaunay(outer)
}

// Cuts a triangle from a point on one side to the opposite corner. Returns the two parts of that
// side, which have no twins yet.
fn Mesh.halve_triangle(edit self, side: Int, point: Int) -> (Int, Int) {
  (ab, bc, ca) = (@sides[side], @sides[next(side)], @sides[previous(side)])
  (kept, added) = (side / 3, @new_triangle())
  @write(kept, [Side { ..ab, twin: none }, inner_side(point, 3 * added + 2), ca])
  @write(added, [
    Side { ..ab, from: u32(point), twin: none },
    bc,
    inner_side(ca.from, 3 * kept + 1),
  ])
  (3 * kept, 3 * added)
}

// Flips edges, starting with these, until the triangles are as plump as the borders allow.
pub fn Mesh.restore_delaunay(edit self, take pending: List<Int>) {
  while pending.pop() is some(side) {
    twin = @twin(side) else continue
    (a, b, c) = (@points[@from(side)], @points[@to(side)], @points[@opposite(side)])
    if @is_border(side) or not is_in_circle(a, b, c, @points[@opposite(twin)]) { continue }

    @flip(side, twin)
    for triangle in [side / 3, twin / 3] { pending.extend([3 * triangle, 3 * triangle + 2]) }
  }
}

// Swaps an edge for the other diagonal of its two triangles, which becomes each one's middle side.
fn Mesh.flip(edit self, side: Int, twin: Int) {
  (bc, ca) = (@sides[next(side)], @sides[previous(side)])
  (ad, db) = (@sides[next(twin)], @sides[previous(twin)])
  (left, right) = (side / 3, twin / 3)
  @write(left, [ad, inner_side(db.from, 3 * right + 1), ca])
  @write(right, [bc, inner_side(ca.from, 3 * left + 1), db])
}

fn open_side(from: Int) -> Side { Side { from: u32(from), twin: none } }
fn inner_side(from: Int, twin: Int) -> Side { Side { from: u32(from), twin: u32(twin) } }

// Makes room for a triangle, which the caller then writes.
fn Mesh.new_triangle(edit self) -> Int {
  @sides.grow_by(3, open_side(0))
  @triangle_count() - 1
}

fn Mesh.write(edit self, triangle: Int, sides: [Side; 3]) {
  for offset, side in sides { @write_side(3 * triangle + offset, side) }
}

fn Mesh.write_side(edit self, at: Int, side: Side) {
  @sides[at] = side
  @exits[side.from] = u32(at)
  if side.twin is some(twin) { @sides[twin].twin = u32(at) }
}

fn Mesh.make_twins(edit self, side: Int, twin: Int) {
  @sides[side].twin = u32(twin)
  @sides[twin].twin = u32(side)
}

// Two borders that cross, each as the indexes of its ends.
pub data Crossing { added: (Int, Int), existing: (Int, Int) }

// Makes an edge between two points, which no flip will remove. No other point may lie along it.
pub fn Mesh.add_border(edit self, from: Int, to: Int) fails Crossing {
  crossed = @sides_across(from, to)
  if crossed.last() is some(last) {
    // The triangles in the way leave a gap on each side of the border, which gets new ones.
    beyond = @twin(last) else panic("the segment is in the frame")
    var right = [from] + crossed.map(side => @from(side)) + [to]
    var left = [to] + crossed.reversed().map(side => @to(side)) + [from]
    right.dedup()
    left.dedup()
    in_the_way = (crossed + [beyond]).map(side => side / 3)
    @recut(in_the_way, fill_gap(@points, right) + fill_gap(@points, left))
  }

  side = @side_along(from, to)
  @sides[side].is_border = true
  if @twin(side) is some(twin) { @sides[twin].is_border = true }
}

// Returns the sides that the segment between two points passes through, in order. Each runs from
// the segment's right to its left.
fn Mesh.sides_across(self, from: Int, to: Int) -> List<Int> fails Crossing {
  var sides = List<Int>()
  goal = @points[to]
  exit = @find_exit(from, side => @turn_to(side, goal) > 0 and @turn_to(previous(side), goal) > 0)
  var side = next(exit else return sides)
  loop {
    if @is_border(side) {
      fail Crossing { added: (from, to), existing: (@from(side), @to(side)) }
    }

    sides.push(side)

    twin = @twin(side) else panic("the segment is in the frame")
    ahead = @opposite(twin)
    if ahead == to { return sides }
    side = if turn(@points[from], goal, @points[ahead]) > 0 { next(twin) } else { previous(twin) }
  }
}

// Gives some triangles new corners, with which they cover the same ground.
fn Mesh.recut(edit self, triangles: [Int], corners: [[Int; 3]]) {
  require corners.size == triangles.size

  var before = Map<(Int, Int), Side>(), after = Map<(Int, Int), Int>()
  for i, triangle in triangles {
    for offset in 0..3 {
      side = 3 * triangle + offset
      before[(@from(side), @to(side))] = @sides[side]
      after[(corners[i][offset], corners[i][(offset + 1) % 3])] = side
    }
  }

  // A side that was there before keeps its twin, unless that has moved too.
  for (from, to), at in after {
    side = before.get((from, to)) else open_side(from)
    twin = after.get((to, from)).map(it => u32(it)) else side.twin
    @write_side(at, Side { ..side, twin })
  }
}

// Returns a side that joins two points, in either direction.
fn Mesh.side_along(self, a: Int, b: Int) -> Int {
  @side_from(a, b) else @side_from(b, a) else panic("the points are joined by an edge")
}

// Returns the side that runs from one point to another. Along the frame, only one way has a side.
pub fn Mesh.side_from(self, from: Int, to: Int) -> Int? {
  @find_exit(from, side => @to(side) == to)
}

// Searches the sides that start at a point.
fn Mesh.find_exit(self, point: Int, matches: fn(Int) -> Bool) -> Int? {
  first = Int(@exits[point])
  var side = first
  loop {
    if matches(side) { return side }
    side = @twin(previous(side)) else break
    if side == first { return none }
  }

  // The frame is in the way, so the rest are found by going the other way round.
  side = first
  loop {
    side = next(try @twin(side))
    if matches(side) { return side }
  }
}
