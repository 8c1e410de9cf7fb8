// Looks for borders that cross. The steps should make that impossible, but they rely on the mesh
// being built correctly, and this relies on nothing.

import ./borders { Borders, Ring }
import ./grid { GridPoint, turn }
import ./terms/area { place }
import ./terms/contact { cuts, has_no_crossing, separates, side }
import ./terms/links { Link, links }

// In a group this small, every pair is compared.
const small_group = 24

type Axis = x | y

pub fn is_free_of_crossings(borders: Borders) -> Bool {
  claim result == has_no_crossing(borders)

  are_uncut(borders.points, borders.rings.flat_map(ring => links_of(ring)))
}

fn links_of(ring: Ring) -> List<Link> {
  claim result == links(ring)

  List.filled_by(ring.corners.size, index => (ring.corners[index], ring.corner_after(index)))
}

spec fn is_uncut(points: [GridPoint], group: [Link]) -> Bool {
  every one in group {
    every other in group { not cuts(points, one, other) }
  }
}

// Divides a group by a line, where that saves work. A link that spans the line goes in both halves.
fn are_uncut(points: [GridPoint], group: [Link]) -> Bool {
  claim result == is_uncut(points, group)
  claim terminates

  if group.size > small_group {
    for axis in Axis.all {
      // If many links lie along the median, it matters which half gets them.
      middle = median(points, group, axis)
      for line in [middle, middle - 1] {
        low = group.filter(link => extent(points, link, axis).0 <= line)
        high = group.filter(link => extent(points, link, axis).1 > line)
        if 4 * (low.size.pow(2) + high.size.pow(2)) > 3 * group.size.pow(2) { continue }

        prove every one in group {
          every other in group {
            if cuts(points, one, other) {
              (low.has(one) and low.has(other)) or (high.has(one) and high.has(other))
            }
          }
        } by {
          cuts_overlap(points, one, other, axis)
        }

        // allow(deep-input): each half has under 87% of the links, so a billion need 130 levels.
        return are_uncut(points, low) and are_uncut(points, high)
      }
    }
  }

  group.all(one => group.all(other => not is_cut(points, one, other)))
}

fn median(points: [GridPoint], group: [Link], axis: Axis) -> Int {
  var middles = group.map(link => (axis.of(points[link.0]) + axis.of(points[link.1])) / 2)
  middles.sort_by_int(middle => middle)
  middles[middles.size / 2]
}

fn Axis.of(self, point: GridPoint) -> Int {
  match self {
    :x => point.x
    :y => point.y
  }
}

fn extent(points: [GridPoint], link: Link, axis: Axis) -> (Int, Int) {
  (from, to) = (axis.of(points[link.0]), axis.of(points[link.1]))
  (min(from, to), max(from, to))
}

fn is_cut(points: [GridPoint], one: Link, other: Link) -> Bool {
  claim result == cuts(points, one, other)

  (a, b, c, d) = (points[one.0], points[one.1], points[other.0], points[other.1])
  (at_a, at_b) = (turn(c, d, a).sign(), turn(c, d, b).sign())
  (at_a * at_b < 0 and turn(a, b, c).sign() * turn(a, b, d).sign() < 0)
    or (at_a == 0 and is_in_box(a, c, d) and one.0 != other.0 and one.0 != other.1)
    or (at_b == 0 and is_in_box(b, c, d) and one.1 != other.0 and one.1 != other.1)
}

fn is_in_box(point: GridPoint, a: GridPoint, b: GridPoint) -> Bool {
  min(a.x, b.x) <= point.x <= max(a.x, b.x) and min(a.y, b.y) <= point.y <= max(a.y, b.y)
}

proof fn cuts_overlap(points: [GridPoint], one: Link, other: Link, axis: Axis) {
  spec (a, b) = (place(points, one.0), place(points, one.1))
  spec (c, d) = (place(points, other.0), place(points, other.1))
  claim if cuts(points, one, other) {
    min(axis.of(a), axis.of(b)) <= max(axis.of(c), axis.of(d))
      and min(axis.of(c), axis.of(d)) <= max(axis.of(a), axis.of(b))
  }

  if separates(a, b, c, d) and separates(c, d, a, b) {
    crossings_overlap(a, b, c, d, axis)
    crossings_overlap(c, d, a, b, axis)
  }
}

// The point where two segments cross is a weighted mean of each one's ends.
proof fn crossings_overlap(a: GridPoint, b: GridPoint, c: GridPoint, d: GridPoint, axis: Axis) {
  require separates(a, b, c, d) and separates(c, d, a, b)
  claim min(axis.of(a), axis.of(b)) <= max(axis.of(c), axis.of(d))

  (at_a, at_b, at_c, at_d) = (side(c, d, a), side(c, d, b), side(a, b, c), side(a, b, d))

  // Both means are the same point.
  prove at_a * axis.of(b) - at_b * axis.of(a) == at_d * axis.of(c) - at_c * axis.of(d)
  if at_a > 0 {
    means_overlap(axis.of(a), axis.of(b), axis.of(c), axis.of(d), -at_b, at_a, at_d, -at_c)
  } else {
    means_overlap(axis.of(a), axis.of(b), axis.of(c), axis.of(d), at_b, -at_a, -at_d, at_c)
  }
}

proof fn means_overlap(a: Int, b: Int, c: Int, d: Int, of_a: Int, of_b: Int, of_c: Int, of_d: Int) {
  require of_a > 0, of_b > 0, of_c > 0, of_d > 0, of_a + of_b == of_c + of_d
  require of_a * a + of_b * b == of_c * c + of_d * d
  claim min(a, b) <= max(c, d)
}
