// What claims mean by saying that two edges cross or meet. The arithmetic is exact.

import ../borders { Borders }
import ../grid { GridPoint }
import ./area { place }
import ./links { Link, links }

// This is positive if `point` is to the left of the line from a to b, and zero if it's on it.
pub spec fn side(a: GridPoint, b: GridPoint, point: GridPoint) -> Int {
  (b.x - a.x) * (point.y - a.y) - (b.y - a.y) * (point.x - a.x)
}

pub spec fn is_on_segment(point: GridPoint, a: GridPoint, b: GridPoint) -> Bool {
  side(a, b, point) == 0
    and min(a.x, b.x) <= point.x <= max(a.x, b.x)
    and min(a.y, b.y) <= point.y <= max(a.y, b.y)
}

// c and d are on opposite sides of the line through a and b.
pub spec fn separates(a: GridPoint, b: GridPoint, c: GridPoint, d: GridPoint) -> Bool {
  side(a, b, c) < 0 < side(a, b, d) or side(a, b, d) < 0 < side(a, b, c)
}

pub spec fn crosses(points: [GridPoint], one: Link, other: Link) -> Bool {
  (a, b) = (place(points, one.0), place(points, one.1))
  (c, d) = (place(points, other.0), place(points, other.1))
  separates(a, b, c, d) and separates(c, d, a, b)
}

pub spec fn lies_on(points: [GridPoint], point: Int, link: Link) -> Bool {
  is_on_segment(place(points, point), place(points, link.0), place(points, link.1))
}

pub spec fn is_end(point: Int, link: Link) -> Bool { point == link.0 or point == link.1 }

// One link crosses the other, or has an end on it that isn't a point of both.
pub spec fn cuts(points: [GridPoint], one: Link, other: Link) -> Bool {
  crosses(points, one, other)
    or (lies_on(points, one.0, other) and not is_end(one.0, other))
    or (lies_on(points, one.1, other) and not is_end(one.1, other))
}

// Any two edges, of any rings, are the same edge, or meet only at a point of both, or are apart.
pub spec fn has_no_crossing(borders: Borders) -> Bool {
  every ring in borders.rings {
    every other_ring in borders.rings {
      every one in links(ring) {
        every other in links(other_ring) { not cuts(borders.points, one, other) }
      }
    }
  }
}
