// What claims mean by saying that shared borders stay shared, and why rounds keep them so.

import ../borders { Borders }
import ../stage { Stage }
import ./links { Link, Waypoints, backward, links, pieces }
import ./rounds {
  Redrawing, course, courses, is_same_but_for_corners, leads_to, redrawn, renumbered_link,
}

// Each ring is just the courses of the edges that it had, one after another, and an edge has the
// same course from both sides. So a border that was shared has the same points in both regions.
pub spec fn keeps_shared_borders(start: Borders, stages: [Stage], finish: Borders) -> Bool {
  follows_courses(start, stages, finish) and every link: Link {
    course(stages, (link.1, link.0)) == backward(course(stages, link))
  }
}

spec fn follows_courses(start: Borders, stages: [Stage], finish: Borders) -> Bool {
  finish.rings.size == start.rings.size and every i, ring in start.rings {
    is_same_but_for_corners(ring, finish.rings[i])
      and links(finish.rings[i]) == courses(stages, links(ring))
  }
}

pub proof fn shared_borders_are_kept(start: Borders, stages: [Stage], finish: Borders) {
  require leads_to(start, stages, finish)
  claim keeps_shared_borders(start, stages, finish)

  if stages.last() is some(last) {
    shared_borders_are_kept(start, stages[..stages.size - 1], last.round.before)
    prove every link: Link {
      course(stages, (link.1, link.0)) == backward(course(stages, link))
    } by {
      redrawing_is_symmetric(last.round.redrawing, course(stages[..stages.size - 1], link))
    }
  }

  prove every i, ring in start.rings { links(finish.rings[i]) == courses(stages, links(ring)) } by {
    courses_go_round_by_round(stages, links(ring))
  }
}

proof fn courses_go_round_by_round(stages: [Stage], path: [Link]) {
  claim courses(stages, path)
    == if stages.last() is some(last) {
      redrawn(last.round.redrawing, courses(stages[..stages.size - 1], path))
    } else {
      path
    }

  if not path.is_empty() { courses_go_round_by_round(stages, path[..path.size - 1]) }
}

proof fn redrawing_is_symmetric(redrawing: Redrawing, path: [Link]) {
  claim redrawn(redrawing, backward(path)) == backward(redrawn(redrawing, path))

  if path.last() is some(last) {
    rest = path[..path.size - 1]
    link = renumbered_link(redrawing.numbers, last)
    redrawing_is_symmetric(redrawing, rest)
    pieces_are_symmetric(redrawing.waypoints, link)
    prove backward(path) == [(last.1, last.0)] + backward(rest)
    prove redrawn(redrawing, path) == redrawn(redrawing, rest) + pieces(redrawing.waypoints, link)
    prove redrawn(redrawing, backward(path))
      == pieces(redrawing.waypoints, (link.1, link.0)) + redrawn(redrawing, backward(rest))
  }
}

proof fn pieces_are_symmetric(waypoints: Waypoints, link: Link) {
  claim pieces(waypoints, (link.1, link.0)) == backward(pieces(waypoints, link))
}
