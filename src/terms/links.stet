// What claims mean by a ring's edges, and by splitting them.

import ../borders { Ring }

// An edge, as the indexes of the points that it runs from and to.
pub type Link = (Int, Int)

// For each edge's key, a point that the edge is to be split at and go through. It's along the edge
// when borders are refined, and to one side of it when mending makes a detour.
pub type Waypoints = Map<Link, Int>

// A ring that has shrunk to one point has one link, from that point to itself.
pub spec fn links(ring: Ring) -> [Link] {
  size = ring.corners.size
  range_list(0, size)
    .map(i => (ring.corners[i], ring.corners[if i + 1 == size { 0 } else { i + 1 }]))
}

// This is stated apart from the code's `edge_key`, so that a slip in one doesn't change the other.
pub spec fn edge_key(link: Link) -> Link { (min(link.0, link.1), max(link.0, link.1)) }

// The same links, as the region on their other side has them.
pub spec fn backward(path: [Link]) -> [Link] { path.reversed().map(link => (link.1, link.0)) }

// A point's new number, after the unused points have been dropped.
pub spec fn renumbered(numbers: [Int?], point: Int) -> Int {
  if 0 <= point < numbers.size and numbers[point] is some(number) { number } else { -1 }
}

// Each waypoint was added after the ends of its edge.
pub spec fn is_ascending(waypoints: Waypoints) -> Bool {
  every link, waypoint in waypoints { max(link.0, link.1) < waypoint }
}

// Each waypoint is a point of its own, whose index is at least `first`.
pub spec fn are_new(waypoints: Waypoints, first: Int) -> Bool {
  is_ascending(waypoints) and every link, waypoint in waypoints {
    first <= waypoint and every other, its_waypoint in waypoints {
      if its_waypoint == waypoint { other == link }
    }
  }
}

// No two points have the same number, and each is below `end`.
pub spec fn are_distinct(numbers: [Int?], end: Int) -> Bool {
  every i, number in numbers {
    if number is some(it) {
      0 <= it < end and every j, other in numbers {
        if other == number { j == i }
      }
    }
  }
}

// The links that one becomes when it's split, and its parts are split in turn.
pub spec fn pieces(waypoints: Waypoints, link: Link) -> [Link] {
  decreases Int.max_value() - max(link.0, link.1)
  claim result.size > 0 and result[0].0 == link.0 and result[result.size - 1].1 == link.1

  if waypoints.get(edge_key(link)) is some(waypoint) and max(link.0, link.1) < waypoint {
    pieces(waypoints, (link.0, waypoint)) + pieces(waypoints, (waypoint, link.1))
  } else {
    [link]
  }
}

pub spec fn split_path(waypoints: Waypoints, path: [Link]) -> [Link] {
  path.flat_map(link => pieces(waypoints, link))
}

// The pieces of a path that goes from a point through a stack of others, starting at its top.
pub spec fn pieces_ahead(waypoints: Waypoints, from: Int, ahead: [Int]) -> [Link] {
  to = ahead.last() else return []
  pieces(waypoints, (from, to)) + pieces_ahead(waypoints, to, ahead[..ahead.size - 1])
}

// The links start at these corners, and each ends where the next starts, or else at `end`.
pub spec fn is_chain(path: [Link], corners: [Int], end: Int) -> Bool {
  path.size == corners.size and every i, link in path {
    link == (corners[i], if i + 1 == corners.size { end } else { corners[i + 1] })
  }
}
