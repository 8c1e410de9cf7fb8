// Finds the points that lie close to a segment.

import ./grid { GridPoint, turn }

// Small groups of points are searched one by one.
const leaf_size = 8

// A k-d tree. In `order`, the middle point of each range divides the rest, by x and y in turn.
pub type PointTree { points: [GridPoint], order: List<Int> }

// A range of `order`, and a box that holds its points.
data Branch { start: Int, end: Int, low: GridPoint, high: GridPoint, splits_x: Bool }

pub fn PointTree.new(points: [GridPoint]) -> PointTree {
  var order = List.filled_by(points.size, i => i)
  var pending: List<(Int, Int, Bool)> = [(0, points.size, true)]
  while pending.pop() is some((start, end, splits_x)) {
    if end - start <= leaf_size { continue }
    order[start..end].sort_by_int(i => if splits_x { points[i].x } else { points[i].y })
    middle = (start + end) / 2
    pending.push((start, middle, not splits_x))
    pending.push((middle + 1, end, not splits_x))
  }

  PointTree { points, order }
}

// Returns the index of each point within `reach` of the segment, whose ends may be the same.
pub fn PointTree.near(self, a: GridPoint, b: GridPoint, reach: F64) -> List<Int> {
  var found = List<Int>(), pending = List<Branch>()
  pending.push(Branch {
    start: 0,
    end: @order.size,
    low: GridPoint { x: 0, y: 0 },
    high: grid.farthest,
    splits_x: true,
  })

  while pending.pop() is some(branch) {
    if not branch.may_be_near(a, b, reach) { continue }
    if branch.end - branch.start <= leaf_size {
      for i in @order[branch.start..branch.end] {
        if distance_to_segment(@points[i], a, b) <= reach { found.push(i) }
      }

      continue
    }

    middle = (branch.start + branch.end) / 2
    divider = @points[@order[middle]]
    if distance_to_segment(divider, a, b) <= reach { found.push(@order[middle]) }

    var below = Branch { ..branch, end: middle, splits_x: not branch.splits_x }
    var above = Branch { ..branch, start: middle + 1, splits_x: not branch.splits_x }
    if branch.splits_x {
      below.high.x = divider.x
      above.low.x = divider.x
    } else {
      below.high.y = divider.y
      above.low.y = divider.y
    }

    pending.push(below)
    pending.push(above)
  }

  found
}

fn Branch.may_be_near(self, a: GridPoint, b: GridPoint, reach: F64) -> Bool {
  gap_x = max(@low.x - max(a.x, b.x), min(a.x, b.x) - @high.x)
  gap_y = max(@low.y - max(a.y, b.y), min(a.y, b.y) - @high.y)
  if F64(max(gap_x, gap_y)) > reach { return false }

  // A long diagonal overlaps many boxes that are wholly to one side of it.
  margin = reach * a.distance(b)
  corners = [@low, @high, GridPoint { x: @low.x, y: @high.y }, GridPoint { x: @high.x, y: @low.y }]
  corners.any(corner => F64(turn(a, b, corner)) <= margin)
    and corners.any(corner => F64(turn(a, b, corner)) >= -margin)
}

pub fn distance_to_segment(point: GridPoint, a: GridPoint, b: GridPoint) -> F64 {
  if a == b or grid.is_obtuse(point, a, b) { return point.distance(a) }
  if grid.is_obtuse(point, b, a) { return point.distance(b) }
  F64(turn(a, b, point)).abs() / a.distance(b)
}
