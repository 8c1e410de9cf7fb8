// What claims mean by saying that the borders changed only by the warp's rounds.

import ../borders { Borders, Ring }
import ../stage { Stage }
import ./links { Link, Waypoints, are_distinct, are_new, links, pieces, renumbered, split_path }

// A round redraws the rings, and then takes steps that move their points.
pub data Round { before: Borders, redrawing: Redrawing, after: Borders }

// The points that are still in use get new numbers, and then some edges are split.
pub data Redrawing { numbers: List<Int?>, waypoints: Waypoints, first_waypoint: Int }

// It gives no two points the same index.
pub spec fn is_one_to_one(redrawing: Redrawing) -> Bool {
  are_distinct(redrawing.numbers, redrawing.first_waypoint)
    and are_new(redrawing.waypoints, redrawing.first_waypoint)
}

pub spec fn is_numbered(numbers: [Int?], path: [Link]) -> Bool {
  every link in path {
    renumbered(numbers, link.0) >= 0 and renumbered(numbers, link.1) >= 0
  }
}

pub spec fn renumbered_link(numbers: [Int?], link: Link) -> Link {
  (renumbered(numbers, link.0), renumbered(numbers, link.1))
}

// The links that a redrawing turns a path into.
pub spec fn redrawn(redrawing: Redrawing, path: [Link]) -> [Link] {
  path.flat_map(link => pieces(redrawing.waypoints, renumbered_link(redrawing.numbers, link)))
}

pub spec fn is_same_but_for_corners(before: Ring, after: Ring) -> Bool {
  after == Ring { ..before, corners: after.corners }
}

// Each ring is redrawn link by link, and nothing else is done to it.
pub spec fn redraws(redrawing: Redrawing, before: [Ring], after: [Ring]) -> Bool {
  is_one_to_one(redrawing) and after.size == before.size and every i, ring in before {
    is_same_but_for_corners(ring, after[i])
      and is_numbered(redrawing.numbers, links(ring))
      and links(after[i]) == redrawn(redrawing, links(ring))
  }
}

// The stage took the borders from `before` to `after`.
pub spec fn is_round(before: Borders, stage: Stage, after: Borders) -> Bool {
  stage.round.before == before
    and stage.round.after == after
    and redraws(stage.round.redrawing, before.rings, after.rings)
}

// Each stage starts with the borders that the one before it left.
pub spec fn leads_to(start: Borders, stages: [Stage], finish: Borders) -> Bool {
  last = stages.last() else return finish == start
  leads_to(start, stages[..stages.size - 1], last.round.before)
    and is_round(last.round.before, last, finish)
}

// The links that all the stages turn a link into. It doesn't depend on which ring has the link.
pub spec fn course(stages: [Stage], link: Link) -> [Link] {
  last = stages.last() else return [link]
  redrawn(last.round.redrawing, course(stages[..stages.size - 1], link))
}

pub spec fn courses(stages: [Stage], path: [Link]) -> [Link] {
  path.flat_map(link => course(stages, link))
}

// Renumbering a ring's corners and then splitting its links is the same as redrawing it.
pub proof fn redrawing_has_two_parts(redrawing: Redrawing, ring: Ring, renamed: Ring) {
  require renamed.corners == ring.corners.map(corner => renumbered(redrawing.numbers, corner))
  require every corner in ring.corners { renumbered(redrawing.numbers, corner) >= 0 }
  claim is_numbered(redrawing.numbers, links(ring))
  claim split_path(redrawing.waypoints, links(renamed)) == redrawn(redrawing, links(ring))

  prove links(renamed) == links(ring).map(link => renumbered_link(redrawing.numbers, link))
}
