// Snaps borders to a set of corners. Each place on an edge goes to the nearest corner that's within
// reach, and the edge is redrawn through those corners in turn.
//
// That's as if the ground round each corner shrank to a point. So borders may come to touch, but
// none passes over another or moves farther than the reach. And two that lie along each other take
// the same path, whatever points they list.

import vectors { vec2 }
import ../borders { Borders, Ring, edge_key }
import ../grid { GridPoint, max_rounding, turn }
import ../nearby { PointTree }
import ../terms/frame { is_in_frame }
import ../terms/links { Link }

// Distances are measured as if each corner were off by this much of a cell. That breaks the ties
// that round numbers lead to, and in the same way for every edge.
const tiebreak = vec2(0.0314159, 0.0141421)

// For each edge that snapping drew, the ends of one that it stands for.
pub type Sources = Map<Link, (GridPoint, GridPoint)>

// Keeps the first of each cluster of points as a corner, and snaps the borders to those.
pub fn snap(given: Borders, far_corner: GridPoint, reach: F64) -> (Borders, Sources) {
  claim if is_in_frame(given.points, far_corner) { is_in_frame(result.0.points, far_corner) }

  (points, homes) = choose_corners(given.points, far_corner, reach)
  (rings, sources) = redraw(given, points, homes, reach)
  (Borders { points, rings, region_count: given.region_count }, sources)
}

// Returns the rings, once each edge has the points that are on it, or would be but for rounding.
pub fn snap_finely(borders: Borders) -> List<Ring> {
  redraw(borders, borders.points, List.filled_by(borders.points.size, i => i), max_rounding).0
}

// Returns the corners, and the one that each point goes to.
fn choose_corners(
  points: [GridPoint],
  far_corner: GridPoint,
  reach: F64,
) -> (List<GridPoint>, List<Int>) {
  claim if is_in_frame(points, far_corner) { is_in_frame(result.0, far_corner) }

  tree = PointTree(points)
  var corners = List<GridPoint>(), is_covered = List.filled(points.size, false)
  var homes = List.filled(points.size, 0), gaps = List.filled(points.size, F64.infinity())
  for index, point in points {
    if is_covered[index] { continue }

    // A point that's within reach of two of the frame's sides may be a bit farther from both.
    corner = snap_to_frame(point, far_corner, reach)
    for other in tree.near(corner, corner, 1.5 * reach) {
      place = snap_to_frame(points[other], far_corner, reach)
      if place != corner and points[other].distance(corner) > reach { continue }
      if place.distance(corner) <= reach { is_covered[other] = true }

      gap = (points[other].to(corner) + tiebreak).length()
      if gap < gaps[other] { (homes[other], gaps[other]) = (corners.size, gap) }
    }

    corners.push(corner)
  }

  (corners, homes)
}

fn snap_to_frame(point: GridPoint, far_corner: GridPoint, reach: F64) -> GridPoint {
  GridPoint {
    x: snap_to_ends(point.x, far_corner.x, reach),
    y: snap_to_ends(point.y, far_corner.y, reach),
  }
}

fn snap_to_ends(at: Int, end: Int, reach: F64) -> Int {
  if F64(at) <= reach { 0 } else if F64(end - at) <= reach { end } else { at }
}

fn redraw(given: Borders, corners: [GridPoint], homes: [Int], reach: F64) -> (List<Ring>, Sources) {
  tree = PointTree(corners)
  var rings = List<Ring>(), sources = Sources()
  for ring in given.rings {
    own = ring.corners.map(corner => homes[corner])
    var drawn = copy own.first_items(1)
    for (from, to) in ring.edges() {
      // An edge is worked out from its lower end, so that rounding is the same on both its sides.
      (start, end) = (given.points[from], given.points[to])
      (a, b) = if (start.x, start.y) < (end.x, end.y) { (start, end) } else { (end, start) }

      // The search for corners is skipped if the edge has no length, or if it has already been
      // drawn straight from one home to the other, as it usually has on a border's second side.
      is_known_straight = a == b or sources.get(edge_key(homes[from], homes[to])) == (a, b)
      var visited = if is_known_straight { [] } else { corners_along(tree, corners, a, b, reach) }
      if a != start { visited.reverse() }

      for next in visited + [homes[to]] {
        last = drawn[drawn.size - 1]
        if next == last { continue }
        sources[edge_key(last, next)] = (a, b)
        drawn.push(next)
      }
    }

    // That has come back to its start, unless it shrank to one point.
    if drawn.size > 1 { _ = drawn.pop() }
    repeats_first = ring.repeats_first or (own.size > 1 and own.first() == own.last())
    rings.push(Ring { ..ring, corners: drawn, repeats_first })
  }

  (rings, sources)
}

// A corner, by how far along an edge it is and how far to the side. From `start` along the edge,
// it's nearer than the corners before it.
data Site { corner: Int, along: F64, aside: F64, start: F64 }

// Returns the corners that the places on an edge go to, in order.
fn corners_along(
  tree: PointTree,
  corners: [GridPoint],
  a: GridPoint,
  b: GridPoint,
  reach: F64,
) -> List<Int> {
  length = a.distance(b)
  heading = a.to(b).scale(1.0 / length)
  var sites = tree.near(a, b, reach).map(corner => Site {
    corner,
    along: heading.dot(a.to(corners[corner]) + tiebreak),
    aside: F64(turn(a, b, corners[corner])) / length + heading.cross(tiebreak),
    start: -F64.infinity(),
  })

  sites.sort_by(site => site.along)
  nearest = nearest_in_turn(sites)
  var visited = List<Int>()
  for i, site in nearest {
    (start, end) = (max(site.start, 0.0), min(nearest.get(i + 1)?.start else length, length))
    if start < end and site.aside.hypot(site.along - site.along.clamp(start, end)) <= reach {
      visited.push(site.corner)
    }
  }

  visited
}

// Of sites that are in order along a line, returns those that are nearest to some stretch of it.
fn nearest_in_turn(sites: [Site]) -> List<Site> {
  var nearest = List<Site>()
  for site in sites {
    var start = site.start
    while nearest.last() is some(last) {
      lag = (site.aside - last.aside) * (site.aside + last.aside) / (site.along - last.along)
      handover = (last.along + site.along + lag) / 2.0
      if handover > last.start {
        start = handover
        break
      }

      _ = nearest.pop()
    }

    nearest.push(Site { ..site, start })
  }

  nearest
}
