// What claims mean by saying that the map keeps to its frame, and why rounds keep it there.

import ../borders { Borders }
import ../grid { GridPoint }
import ../stage { Stage }
import ../step { is_on_same_sides, is_unfolded }
import ./area { place }
import ./links { Link, Waypoints, links, edge_key, pieces, renumbered }
import ./rounds { course, is_numbered, leads_to, redrawn, renumbered_link }
import ./sharing { shared_borders_are_kept }

pub type FrameSide = left | right | bottom | top

pub spec fn is_on(point: GridPoint, side: FrameSide, far_corner: GridPoint) -> Bool {
  match side {
    :left => point.x == 0
    :right => point.x == far_corner.x
    :bottom => point.y == 0
    :top => point.y == far_corner.y
  }
}

spec fn runs_along(
  points: [GridPoint],
  link: Link,
  side: FrameSide,
  far_corner: GridPoint,
) -> Bool {
  is_on(place(points, link.0), side, far_corner) and is_on(place(points, link.1), side, far_corner)
}

pub spec fn is_in_frame(points: [GridPoint], far_corner: GridPoint) -> Bool {
  every point in points { point.x <= far_corner.x and point.y <= far_corner.y }
}

// Each point that has a new number is in the same place under it.
pub spec fn keeps_places(numbers: [Int?], before: [GridPoint], after: [GridPoint]) -> Bool {
  every i, number in numbers {
    if number is some(it) { 0 <= it < after.size and after[it] == place(before, i) }
  }
}

// An upright or level edge is still straight after it's split.
pub spec fn keeps_lines(waypoints: Waypoints, points: [GridPoint]) -> Bool {
  every link, waypoint in waypoints {
    (a, b, added) = (place(points, link.0), place(points, link.1), place(points, waypoint))
    0 <= min(link.0, link.1)
      and max(link.0, link.1) < waypoint < points.size
      and (if a.x == b.x { added.x == a.x })
      and (if a.y == b.y { added.y == a.y })
  }
}

// The stage's mesh starts with the points where the borders had them, and the borders end up with
// the points where the stage leaves them. That folds no triangle, and keeps to the frame.
pub spec fn moves_safely(stage: Stage, far_corner: GridPoint) -> Bool {
  keeps_places(stage.round.redrawing.numbers, stage.round.before.points, stage.mesh.points)
    and keeps_lines(stage.round.redrawing.waypoints, stage.mesh.points)
    and stage.round.after.points == stage.moved
    and is_unfolded(stage.mesh, stage.moved)
    and is_on_same_sides(stage.mesh.points, stage.moved, far_corner)
    and is_in_frame(stage.moved, far_corner)
}

// No point is outside the frame. A corner is on just the sides that it was on, and an edge that ran
// along a side still does.
pub spec fn keeps_to_frame(
  start: Borders,
  stages: [Stage],
  finish: Borders,
  far_corner: GridPoint,
) -> Bool {
  is_in_frame(finish.points, far_corner) and every ring in start.rings {
    every link in links(ring) {
      every side: FrameSide {
        keeps_to_side(start.points, link, finish.points, course(stages, link), side, far_corner)
      }
    }
  }
}

spec fn keeps_to_side(
  before: [GridPoint],
  link: Link,
  after: [GridPoint],
  path: [Link],
  side: FrameSide,
  far_corner: GridPoint,
) -> Bool {
  path.size > 0
    and is_on(place(after, path[0].0), side, far_corner)
      == is_on(place(before, link.0), side, far_corner)
    and if runs_along(before, link, side, far_corner) {
      every part in path { runs_along(after, part, side, far_corner) }
    }
}

pub proof fn the_frame_is_kept(
  start: Borders,
  stages: [Stage],
  finish: Borders,
  far_corner: GridPoint,
) {
  require leads_to(start, stages, finish), is_in_frame(start.points, far_corner)
  require every stage in stages { moves_safely(stage, far_corner) }
  claim keeps_to_frame(start, stages, finish, far_corner)

  if stages.last() is some(last) {
    (earlier, before) = (stages[..stages.size - 1], last.round.before)
    the_frame_is_kept(start, earlier, before, far_corner)
    shared_borders_are_kept(start, earlier, before)
    prove every i, ring in start.rings {
      every link in links(ring) {
        every side: FrameSide {
          keeps_to_side(start.points, link, finish.points, course(stages, link), side, far_corner)
        }
      }
    } by {
      path = course(earlier, link)
      prove every part in path { links(before.rings[i]).has(part) }
      round_keeps_to_side(last, path, side, far_corner)
    }
  }
}

proof fn round_keeps_to_side(stage: Stage, path: [Link], side: FrameSide, far_corner: GridPoint) {
  spec (before, redrawing) = (stage.round.before.points, stage.round.redrawing)
  spec new_path = redrawn(redrawing, path)

  require moves_safely(stage, far_corner), is_numbered(redrawing.numbers, path), path.size > 0

  claim new_path.size > 0
    and is_on(place(stage.moved, new_path[0].0), side, far_corner)
      == is_on(place(before, path[0].0), side, far_corner)
  claim if every link in path { runs_along(before, link, side, far_corner) } {
    every link in new_path { runs_along(stage.moved, link, side, far_corner) }
  }

  first = renumbered_link(redrawing.numbers, path[0])
  if path.size > 1 { round_keeps_to_side(stage, path[1..], side, far_corner) }
  pieces_keep_to_side(redrawing.waypoints, stage.mesh.points, first, side, far_corner)
}

proof fn pieces_keep_to_side(
  waypoints: Waypoints,
  points: [GridPoint],
  link: Link,
  side: FrameSide,
  far_corner: GridPoint,
) {
  require keeps_lines(waypoints, points)
  decreases Int.max_value() - max(link.0, link.1)
  claim if runs_along(points, link, side, far_corner) {
    every piece in pieces(waypoints, link) { runs_along(points, piece, side, far_corner) }
  }

  if waypoints.get(edge_key(link)) is some(waypoint) {
    pieces_keep_to_side(waypoints, points, (link.0, waypoint), side, far_corner)
    pieces_keep_to_side(waypoints, points, (waypoint, link.1), side, far_corner)
  }
}
