// Drops the points of a path at which it doesn't really bend.

import ./grid { GridPoint }
import ./nearby { distance_to_segment }
import ./terms/carrying { is_lighter, is_near_shortcut }

// Keeps both ends, and enough of the rest that no point is more than `slack` cells from the edge
// that replaces it. This is Douglas and Peucker's method.
pub fn straighten(path: [GridPoint], slack: F64) -> List<GridPoint> {
  require path.size >= 2

  straighten_where(path, slack, _ => true)
}

// Does the same, but replaces a run of points by one edge only if `may_cut` allows it.
pub fn straighten_where(
  path: [GridPoint],
  slack: F64,
  may_cut: pure fn([GridPoint]) -> Bool,
) -> List<GridPoint> {
  require path.size >= 2
  claim is_lighter(result, path, slack)

  var kept: List<GridPoint> = [path[0]], from = 0
  var ahead: List<Int> = [path.size - 1]
  while ahead.last() is some(to) {
    invariant if ahead.is_empty() { from == path.size - 1 } else { ahead[0] == path.size - 1 }
    invariant every i in 0..ahead.size { from < ahead[i] < path.size }
    invariant every i in 0..ahead.size {
      every j in 0..i { ahead[i] < ahead[j] }
    }

    invariant is_lighter(kept, path[..=from], slack)

    if farthest_between(path, from, to, slack) is some(bend) {
      ahead.push(bend)
    } else if to - from > 1 and not may_cut(path[from..=to]) {
      ahead.push((from + to) / 2)
    } else {
      kept.push(path[to])
      from = to
      _ = ahead.pop()
    }
  }

  kept
}

// Returns the point that strays most from a shortcut, or none if they're all within `slack` of it.
fn farthest_between(path: [GridPoint], from: Int, to: Int, slack: F64) -> Int? {
  claim if result is some(bend) { from < bend < to }
  claim if result is none and 0 <= from < to < path.size { is_near_shortcut(path, from, to, slack) }

  var farthest: Int? = none, most = slack
  for i in from + 1..to {
    invariant if farthest is none { identical(most, slack) }
    invariant if farthest is none {
      every j in from + 1..i { distance_to_segment(path[j], path[from], path[to]) <= slack }
    }

    distance = distance_to_segment(path[i], path[from], path[to])
    if distance <= most { continue }
    (farthest, most) = (i, distance)
  }

  farthest
}
