// Cuts up the gap that's left beside a new border, once the triangles in its way are taken out.

import ./grid { GridPoint, turn }

// A cut that takes off one corner. Its three points are positions in the rim.
data Cut { from: Int, corner: Int, to: Int, length: F64 }

// Returns counterclockwise triangles that cover the gap. Its rim runs counterclockwise from one end
// of the border to the other, and may go out to a point and come back the same way.
//
// Every point of the rim can see the border, so nothing is in the way of cutting off a convex
// corner. Short cuts go first, since a fan of long ones would take many flips to make plump.
pub fn fill_gap(points: [GridPoint], rim: [Int]) -> List<[Int; 3]> {
  var before = List.filled_by(rim.size, at => at - 1)
  var after = List.filled_by(rim.size, at => at + 1)
  var changed = List.filled_by(rim.size, at => at)
  var cuts = Heap<Cut>(), triangles = List<[Int; 3]>()
  loop {
    while changed.pop() is some(corner) {
      if corner == 0 or corner == rim.size - 1 { continue }
      (from, to) = (before[corner], after[corner])
      (a, b, c) = (points[rim[from]], points[rim[corner]], points[rim[to]])
      if turn(a, b, c) > 0 {
        cuts.push(Cut { from, corner, to, length: a.distance(c) }, is_shorter)
      }
    }

    Cut { from, corner, to, .. } = cuts.pop(is_shorter) else return triangles
    is_current = after[from] == corner and before[corner] == from and after[corner] == to
    if not is_current { continue }

    triangles.push([rim[from], rim[corner], rim[to]])
    (after[from], before[to]) = (to, from)
    changed.extend([from, to])
  }
}

fn is_shorter(one: Cut, other: Cut) -> Bool { one.length < other.length }
