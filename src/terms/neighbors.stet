// What claims mean by saying that rings have the neighbors that they had, and why rounds keep them.

import ../borders { Borders }
import ../stage { Stage }
import ./contact { crosses, has_no_crossing, is_end, lies_on }
import ./links { Link, Waypoints, are_new, links, edge_key, pieces }
import ./rounds { Redrawing, is_one_to_one, is_numbered, leads_to, redrawn, renumbered_link }

// Two paths have some place in common.
spec fn touch(borders: Borders, path: [Link], other_path: [Link]) -> Bool {
  any one in path {
    any other in other_path {
      crosses(borders.points, one, other)
        or lies_on(borders.points, one.0, other)
        or lies_on(borders.points, one.1, other)
        or lies_on(borders.points, other.0, one)
        or lies_on(borders.points, other.1, one)
    }
  }
}

spec fn share_point(path: [Link], other_path: [Link]) -> Bool {
  any one in path {
    any other in other_path { share_end(one, other) }
  }
}

spec fn share_end(one: Link, other: Link) -> Bool { is_end(one.0, other) or is_end(one.1, other) }

spec fn share_edge(path: [Link], other_path: [Link]) -> Bool {
  any one in path {
    any other in other_path { edge_key(one) == edge_key(other) }
  }
}

// Two rings touch only if they began with a point in common, and they have an edge in common only
// if they began with one.
pub spec fn has_no_new_neighbors(start: Borders, finish: Borders) -> Bool {
  shares_as_before(start, finish) and every i in 0..start.rings.size {
    every j in 0..start.rings.size {
      if touch(finish, links(finish.rings[i]), links(finish.rings[j])) {
        share_point(links(start.rings[i]), links(start.rings[j]))
      }
    }
  }
}

spec fn shares_as_before(start: Borders, finish: Borders) -> Bool {
  finish.rings.size == start.rings.size and every i in 0..start.rings.size {
    every j in 0..start.rings.size {
      shares_alike(
        links(start.rings[i]),
        links(start.rings[j]),
        links(finish.rings[i]),
        links(finish.rings[j]),
      )
    }
  }
}

spec fn shares_alike(a: [Link], b: [Link], new_a: [Link], new_b: [Link]) -> Bool {
  share_point(new_a, new_b) == share_point(a, b)
    and if share_edge(new_a, new_b) { share_edge(a, b) }
}

pub proof fn no_new_neighbors_appear(start: Borders, stages: [Stage], finish: Borders) {
  require leads_to(start, stages, finish), has_no_crossing(finish)
  claim has_no_new_neighbors(start, finish)

  rounds_keep_neighbors(start, stages, finish)
}

proof fn rounds_keep_neighbors(start: Borders, stages: [Stage], finish: Borders) {
  require leads_to(start, stages, finish)
  claim shares_as_before(start, finish)

  if stages.last() is some(last) {
    before = last.round.before
    rounds_keep_neighbors(start, stages[..stages.size - 1], before)
    prove every i in 0..before.rings.size {
      every j in 0..before.rings.size {
        shares_alike(
          links(before.rings[i]),
          links(before.rings[j]),
          links(finish.rings[i]),
          links(finish.rings[j]),
        )
      }
    } by {
      redrawing_keeps_neighbors(
        last.round.redrawing,
        links(before.rings[i]),
        links(before.rings[j]),
      )
    }
  }
}

proof fn redrawing_keeps_neighbors(redrawing: Redrawing, a: [Link], b: [Link]) {
  require is_one_to_one(redrawing)
  require is_numbered(redrawing.numbers, a), is_numbered(redrawing.numbers, b)
  decreases a.size + b.size
  claim shares_alike(a, b, redrawn(redrawing, a), redrawn(redrawing, b))

  if a.size > 1 {
    (head, tail) = (a[..1], a[1..])
    redrawing_keeps_neighbors(redrawing, head, b)
    redrawing_keeps_neighbors(redrawing, tail, b)
  } else if b.size > 1 {
    (head, tail) = (b[..1], b[1..])
    redrawing_keeps_neighbors(redrawing, a, head)
    redrawing_keeps_neighbors(redrawing, a, tail)
  } else if a.size == 1 and b.size == 1 {
    (one, other) =
      (renumbered_link(redrawing.numbers, a[0]), renumbered_link(redrawing.numbers, b[0]))
    prove shares_alike(a, b, [one], [other])
    splitting_keeps_neighbors(redrawing.waypoints, redrawing.first_waypoint, one, other)
  }
}

proof fn splitting_keeps_neighbors(waypoints: Waypoints, first: Int, one: Link, other: Link) {
  require are_new(waypoints, first), max(one.0, one.1) < first, max(other.0, other.1) < first
  claim shares_alike([one], [other], pieces(waypoints, one), pieces(waypoints, other))

  pieces_have_one_source(waypoints, first, one)
  pieces_have_one_source(waypoints, first, other)
  prove pieces(waypoints, one)[0].0 == one.0 and pieces(waypoints, other)[0].0 == other.0
  prove pieces(waypoints, one)[pieces(waypoints, one).size - 1].1 == one.1
    and pieces(waypoints, other)[pieces(waypoints, other).size - 1].1 == other.1
}

// The unsplit edge that a link is part of. For a link from a waypoint to itself, it's that
// waypoint's.
spec fn source(waypoints: Waypoints, first: Int, link: Link) -> Link {
  decreases max(max(link.0, link.1) - first + 1, 0)

  newest = max(link.0, link.1)
  if newest < first { return edge_key(link) }
  parent =
    waypoints.entry_list().first_where(entry => entry.value == newest) else return edge_key(link)
  if max(parent.key.0, parent.key.1) < newest {
    source(waypoints, first, parent.key)
  } else {
    edge_key(link)
  }
}

spec fn belongs_to(waypoints: Waypoints, first: Int, point: Int, link: Link) -> Bool {
  is_end(point, link)
    or (point >= first
      and source(waypoints, first, (point, point)) == source(waypoints, first, link))
}

proof fn pieces_have_one_source(waypoints: Waypoints, first: Int, link: Link) {
  require are_new(waypoints, first)
  decreases Int.max_value() - max(link.0, link.1)
  claim every piece in pieces(waypoints, link) {
    source(waypoints, first, piece) == source(waypoints, first, link)
      and belongs_to(waypoints, first, piece.0, link)
      and belongs_to(waypoints, first, piece.1, link)
  }

  if waypoints.get(edge_key(link)) is some(waypoint) {
    prove source(waypoints, first, (waypoint, waypoint)) == source(waypoints, first, link)
    prove source(waypoints, first, (link.0, waypoint)) == source(waypoints, first, link)
    prove source(waypoints, first, (waypoint, link.1)) == source(waypoints, first, link)
    pieces_have_one_source(waypoints, first, (link.0, waypoint))
    pieces_have_one_source(waypoints, first, (waypoint, link.1))
  }
}
