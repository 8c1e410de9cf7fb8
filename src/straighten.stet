// Drops the points of a path at which it doesn't really bend.

import ./grid { GridPoint }
import ./nearby { distance_to_segment }

// Keeps both ends, and enough of the rest that no point is more than `slack` cells from the edge
// that replaces it. This is Douglas and Peucker's method.
pub fn straighten(path: [GridPoint], slack: F64) -> List<GridPoint> {
  require path.size >= 2

  straighten_where(path, slack, _ => true)
}

// Does the same, but replaces a run of points by one edge only if `may_cut` allows it.
pub fn straighten_where(
  path: [GridPoint],
  slack: F64,
  may_cut: pure fn([GridPoint]) -> Bool,
) -> List<GridPoint> {
  require path.size >= 2

  var kept: List<GridPoint> = [path[0]], from = 0
  var ahead: List<Int> = [path.size - 1]
  while ahead.last() is some(to) {
    if farthest_between(path, from, to, slack) is some(bend) {
      ahead.push(bend)
    } else if to - from > 1 and not may_cut(path[from..=to]) {
      ahead.push((from + to) / 2)
    } else {
      kept.push(path[to])
      from = to
      _ = ahead.pop()
    }
  }

  kept
}

// Returns the point that strays most from a shortcut, or none if they're all within `slack` of it.
fn farthest_between(path: [GridPoint], from: Int, to: Int, slack: F64) -> Int? {
  var farthest: Int? = none, most = slack
  for i in from + 1..to {
    distance = distance_to_segment(path[i], path[from], path[to])
    if distance > most { (farthest, most) = (i, distance) }
  }

  farthest
}
