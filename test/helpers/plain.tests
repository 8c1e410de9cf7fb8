// Slow, plain geometry to judge a map by. It shares no code with the package.

import cartogram { Point, Polygon }

pub data Edge { a: Point, b: Point }

pub type Contact = apart | at_points | along_border

// Scaling by a power of two loses nothing, so what follows is exact for coordinates under 1,000.
fn whole(x: F64) -> i128 {
  scaled = x.ldexp(50)
  expect scaled == scaled.floor()
  scaled.to_int() else panic("the coordinate is small")
}

// Drops the last bits of a point that has too many for that.
pub fn trimmed(point: Point) -> Point {
  Point { x: point.x.ldexp(50).floor().ldexp(-50), y: point.y.ldexp(50).floor().ldexp(-50) }
}

fn side(edge: Edge, point: Point) -> i128 {
  (x, y) = (whole(edge.a.x), whole(edge.a.y))
  cross =
    (whole(edge.b.x) - x) * (whole(point.y) - y) - (whole(edge.b.y) - y) * (whole(point.x) - x)
  cross.sign()
}

pub fn Edge.has(self, point: Point) -> Bool {
  min(@a.x, @b.x) <= point.x <= max(@a.x, @b.x)
    and min(@a.y, @b.y) <= point.y <= max(@a.y, @b.y)
    and side(self, point) == 0
}

// Says whether two edges meet anywhere but at an end of both, unless they're the same edge.
pub fn Edge.cuts(self, other: Edge) -> Bool {
  if max(@a.x, @b.x) < min(other.a.x, other.b.x) or min(@a.x, @b.x) > max(other.a.x, other.b.x) {
    return false
  }

  [other.a, other.b].any(end => @has(end) and end != @a and end != @b)
    or (side(self, other.a) * side(self, other.b) < 0 and side(other, @a) * side(other, @b) < 0)
}

// Says whether any edge cuts another. Only those that overlap from left to right are compared.
pub fn has_cut(all: [Edge]) -> Bool {
  sorted = all.sorted_by(edge => edge.a.x)
  for i, edge in sorted {
    for other in sorted[i + 1..] {
      if other.a.x > edge.b.x { break }
      if max(edge.a.y, edge.b.y) < min(other.a.y, other.b.y) { continue }
      if min(edge.a.y, edge.b.y) > max(other.a.y, other.b.y) { continue }
      if edge.cuts(other) or other.cuts(edge) { return true }
    }
  }

  false
}

pub fn distance(a: Point, b: Point) -> F64 { (b.x - a.x).hypot(b.y - a.y) }

pub fn Edge.distance(self, point: Point) -> F64 {
  (dx, dy) = (@b.x - @a.x, @b.y - @a.y)
  along = (((point.x - @a.x) * dx + (point.y - @a.y) * dy) / (dx * dx + dy * dy)).clamp(0.0, 1.0)
  (@a.x + along * dx - point.x).hypot(@a.y + along * dy - point.y)
}

// Returns the edges of a line, each running the way that it does.
pub fn line_edges(line: [Point]) -> List<Edge> {
  List.filled_by(line.size - 1, i => Edge { a: line[i], b: line[i + 1] })
}

// Expects a line to be a full one less some points, each within `reach` of the edge that replaces
// it.
pub fn expect_lighter(line: [Point], full: [Point], reach: F64) {
  expect line.first() == full.first() and line.last() == full.last()

  var passed = 0
  for point in full {
    if point == line[passed] {
      passed += 1
    } else {
      expect Edge { a: line[passed - 1], b: line[passed] }.distance(point) <= reach
    }
  }

  expect passed == line.size
}

pub fn Edge.at(self, share: F64) -> Point {
  Point { x: @a.x + share * (@b.x - @a.x), y: @a.y + share * (@b.y - @a.y) }
}

// Returns the share of the way along an edge at which another crosses it.
pub fn Edge.crossing(self, other: Edge) -> F64? {
  (before, after) = (other.offset(@a), other.offset(@b))
  if (before > 0.0) == (after > 0.0) { return none }
  if (@offset(other.a) > 0.0) == (@offset(other.b) > 0.0) { return none }
  before / (before - after)
}

fn Edge.offset(self, point: Point) -> F64 {
  (@b.x - @a.x) * (point.y - @a.y) - (@b.y - @a.y) * (point.x - @a.x)
}

// Each edge's ends are in order, so one that two rings share is equal in both.
pub fn edges(polygons: [Polygon]) -> List<Edge> {
  var all = List<Edge>()
  for polygon in polygons {
    for ring in polygon.holes + [polygon.outline] {
      for i, a in ring {
        b = ring[(i + 1) % ring.size]
        all.push(if (a.x, a.y) < (b.x, b.y) { Edge { a, b } } else { Edge { a: b, b: a } })
      }
    }
  }

  all
}

// This is for regions whose borders don't cross.
pub fn contact(one: [Polygon], other: [Polygon]) -> Contact {
  var found = Contact.apart
  theirs = edges(other)
  for e in edges(one) {
    for f in theirs {
      common = [e.a, e.b, f.a, f.b].filter(end => e.has(end) and f.has(end))
      if common.any(end => end != common[0]) { return :along_border }
      if not common.is_empty() { found = :at_points }
    }
  }

  found
}

pub fn holds(polygons: [Polygon], point: Point) -> Bool {
  edges(polygons).count(edge => edge.a.x <= point.x < edge.b.x and side(edge, point) < 0) % 2 == 1
}

// Returns the regions that a line passes through, with none for a lake or the sea. It leaves out
// places that are less than `margin` from a border.
pub fn itinerary(line: [Point], regions: [List<Polygon>], margin: F64 = 0.0) -> List<Int?> {
  borders = regions.flat_map(polygons => edges(polygons))
  var passed = List<Int?>(), is_known = false
  for edge in line_edges(line) {
    crossings = borders.filter_map(border => edge.crossing(border))
    if is_known and crossings.is_empty() { continue }

    is_known = crossings.is_empty() and margin == 0.0
    shares = (crossings + [0.0, 1.0]).sorted_by(it => it)
    for i in 1..shares.size {
      if shares[i] == shares[i - 1] { continue }
      spot = trimmed(edge.at((shares[i - 1] + shares[i]) / 2.0))
      if margin > 0.0 and borders.any(border => border.distance(spot) < margin) { continue }
      passed.push(regions.find_where(polygons => holds(polygons, spot)))
    }
  }

  passed.dedup()
  passed
}

pub fn area(polygons: [Polygon]) -> F64 {
  var total = 0.0
  for polygon in polygons {
    total += ring_area(polygon.outline)
    for hole in polygon.holes { total -= ring_area(hole) }
  }

  total
}

fn ring_area(ring: [Point]) -> F64 { signed_area(ring).abs() }

// The result is negative if the ring runs clockwise.
pub fn signed_area(ring: [Point]) -> F64 {
  var twice: i128 = 0
  for i, a in ring {
    b = ring[(i + 1) % ring.size]
    twice += whole(a.x) * whole(b.y) - whole(b.x) * whole(a.y)
  }

  F64(twice).ldexp(-101)
}

test "edges cut each other if they cross, or one ends along the other" {
  edge = Edge { a: Point { x: 0.0, y: 0.0 }, b: Point { x: 2.0, y: 2.0 } }
  start = Point { x: 0.0, y: 2.0 }
  expect edge.cuts(Edge { a: start, b: Point { x: 2.0, y: 0.0 } })
  expect edge.cuts(Edge { a: start, b: Point { x: 1.0, y: 1.0 } })
  expect not edge.cuts(Edge { a: start, b: edge.b }) and not edge.cuts(edge)
}

test "the sweep finds a cut just when a search of every pair does" (places: List<(u8, u8)>) {
  outline = places.map(((x, y)) => Point { x: F64(x % 5), y: F64(y % 5) })
  all = edges([Polygon { outline }])
  expect has_cut(all) == all.any(edge => all.any(other => edge.cuts(other)))
}
