// Checks the rules for carried lines and polygons on random maps, both there and back.

import cartogram { Cartogram, Frame, Options, Point, Polygon, Region, Share }
import random { Rng }
import ../helpers/carry { Way, carry, carry_line, carry_polygon, only }
import ../helpers/plain {
  Edge, area, distance, edges, exact, expect_lighter, holds, line_edges, signed_area,
}
import ../helpers/sketch { page, ring }
import ../maps/atlases { atlas, atlas_frame }
import ../maps/sources { ValuedSource }
import ../maps/speck { speck_in_land }
import ../maps/west_and_east { pair }

// A warp in one of its directions, and each region's polygons at its start and its end.
data Journey {
  map: Cartogram,
  frame: Frame,
  way: Way,
  before: List<List<Polygon>>,
  after: List<List<Polygon>>,
}

fn Journey.new(source: ValuedSource, seed: Int, way: Way) -> Journey {
  (regions, frame) = source.draw(seed)
  max_steps = if source == :atlas { 4 } else { 200 }
  Journey.of(regions, frame, Options { max_steps, on_missing: :keep_area, detail: 8 }, way)
}

fn Journey.of(regions: [Region], frame: Frame, options: Options, way: Way) -> Journey {
  map = cartogram.resize(regions, frame, options)
  (ground, resized) = (regions.map(it => it.polygons), map.regions.map(it => it.polygons))
  (before, after) = if way == :back { (resized, ground) } else { (ground, resized) }
  Journey { map, frame, way, before, after }
}

fn Journey.hair(self) -> F64 { @frame.max.x / 1e6 }

fn Journey.carry(self, point: Point) -> Point { carry(@map, point, @way) }
fn Journey.undo(self, point: Point) -> Point { carry(@map, point, @way.opposite()) }

// Returns how far off a point may be once it's carried. That's a hair, or where the warp stretches
// more than a thousandfold, a hair for each thousandfold.
fn Journey.margin(self, point: Point, way: Way) -> F64 {
  (moved, step) = (carry(@map, point, way), @hair() / 1000.0)
  var margin = @hair()
  for (dx, dy) in [(step, 0.0), (-step, 0.0), (0.0, step), (0.0, -step)] {
    beside = Point { x: point.x + dx, y: point.y + dy }
    if @frame.has(beside) {
      margin = max(margin, distance(carry(@map, beside, way), moved))
    }
  }

  margin
}

fn Journey.carry_margin(self, point: Point) -> F64 { @margin(point, @way) }
fn Journey.undo_margin(self, point: Point) -> F64 { @margin(point, @way.opposite()) }

fn Journey.pieces(self, line: [Point], leeway: Share = 0.0) -> List<List<Point>> {
  carry_line(@map, line, @way, leeway)
}

fn Journey.line(self, line: [Point], leeway: Share = 0.0) -> List<Point> {
  only(@pieces(line, leeway))
}

fn Journey.polygon(self, polygon: Polygon, leeway: Share = 0.0) -> cartogram.CarriedPolygon {
  carry_polygon(@map, polygon, @way, leeway)
}

fn Journey.anywhere(self, edit rng: Rng) -> Point {
  exact(Point { x: @frame.max.x * rng.float(), y: @frame.max.y * rng.float() })
}

// Edges between such places often go through corners, and along borders or the frame's sides.
fn Journey.landmark(self, edit rng: Rng) -> Point {
  if rng.chance(0.5) {
    outline = @before[rng.below(@before.size)][0].outline
    return outline[rng.below(outline.size)]
  }

  Point { x: @frame.max.x * F64(rng.below(5)) / 4.0, y: @frame.max.y * F64(rng.below(5)) / 4.0 }
}

test "a point comes back to where it began" (source: ValuedSource, seed: Int, way: Way) {
  journey = Journey(source, seed, way)
  var rng = random.new(seed)
  for _ in 0..50 {
    for point in [journey.anywhere(edit rng), journey.landmark(edit rng)] {
      moved = journey.carry(point)
      expect journey.frame.has(moved)
      expect distance(journey.undo(moved), point) <= journey.undo_margin(moved)
    }
  }
}

test "an edge is carried where its points are, with no detours" (
  source: ValuedSource,
  seed: Int,
  way: Way,
) {
  journey = Journey(source, seed, way)
  var rng = random.new(seed)
  for i in 0..6 {
    a = if i == 0 { journey.anywhere(edit rng) } else { journey.landmark(edit rng) }
    b = journey.landmark(edit rng)
    if a != b { expect_true_course(journey, Edge { a, b }) }
  }
}

test "where the ground is squeezed a millionfold or more, each thousandfold costs at most a hair" {
  set_time_limit(120s)
  regions = each(pair(1e6, 1.0), speck_in_land())
  journey = Journey.of(regions, page, Options { detail: 8 }, each(Way.all))
  for edge in line_edges(ring("1,4.001 9,4.002 5,4 7,4 6,9 4.001,4.001 5,6")) {
    expect_true_course(journey, edge)
  }
}

fn expect_true_course(journey: Journey, edge: Edge) {
  line = journey.line([edge.a, edge.b])
  expect line.first() == journey.carry(edge.a) and line.last() == journey.carry(edge.b)
  expect line.all(point => journey.frame.has(point))
  expect journey.line([edge.b, edge.a]) == line.reversed()

  // Places on the edge land on the line, in order.
  stretches = line_edges(line)
  var reached = 0
  for i in 0..=64 {
    place = edge.at(F64(i) / 64.0)
    (spot, margin) = (journey.carry(place), journey.carry_margin(place))
    reached += stretches[reached..].find_where(it => it.distance(spot) <= margin)
      else panic("a place on the edge missed the line")
  }

  // Places on the line came from the edge, in order.
  var farthest = 0.0
  for stretch in stretches {
    expect stretch.a != stretch.b
    for spot in [stretch.at(0.5), stretch.b] {
      (origin, margin) = (journey.undo(spot), journey.undo_margin(spot))
      expect edge.distance(origin) <= margin
      expect distance(edge.a, origin) + margin >= farthest
      farthest = max(farthest, distance(edge.a, origin) - margin)
    }
  }
}

test "a road passes through the same regions in the same order" (
  source: ValuedSource,
  seed: Int,
  way: Way,
) {
  journey = Journey(source, seed, way)
  var rng = random.new(seed)
  road = List.filled_by(4, _ => journey.anywhere(edit rng))
  expect itinerary(journey.line(road), journey.after) == itinerary(road, journey.before)
}

test "straight roads meet the right regions under the default options" {
  set_time_limit(120s)
  journey = Journey.of(atlas(1).regions, atlas_frame, Options {}, each(Way.all))
  var rng = random.new(1)
  for _ in 0..20 {
    road = List.filled_by(2, _ => journey.anywhere(edit rng))
    expect itinerary(journey.line(road), journey.after) == itinerary(road, journey.before)
  }
}

// Returns the regions that a line passes through, with none for a lake or the sea. It leaves out
// places that are less than `margin` from a border.
fn itinerary(line: [Point], regions: [List<Polygon>], margin: F64 = 0.0) -> List<Int?> {
  borders = regions.flat_map(polygons => edges(polygons))
  var passed = List<Int?>(), is_known = false
  for edge in line_edges(line) {
    crossings = borders.filter_map(border => edge.crossing(border))
    if is_known and crossings.is_empty() { continue }

    is_known = crossings.is_empty() and margin == 0.0
    shares = (crossings + [0.0, 1.0]).sorted_by(it => it)
    for i in 1..shares.size {
      if shares[i] == shares[i - 1] { continue }
      spot = exact(edge.at((shares[i - 1] + shares[i]) / 2.0))
      if margin > 0.0 and borders.any(border => border.distance(spot) < margin) { continue }
      passed.push(regions.find_where(polygons => holds(polygons, spot)))
    }
  }

  passed.dedup()
  passed
}

test "a district that follows a region's borders comes out on them" (
  source: ValuedSource,
  seed: Int,
  way: Way,
) {
  journey = Journey(source, seed, way)
  index = random.new(seed).below(journey.before.size)
  for i, given in journey.before[index] {
    (carried, expected) = (journey.polygon(given), journey.after[index][i])
    expect carried.area.is_near(area([carried.polygon]), 1e-12)
    expect carried.area.is_near(area([expected]), 1e-6)
    expect carried.polygon.outline[0] == journey.carry(given.outline[0])

    (actual, borders) = (edges([carried.polygon]), edges([expected]))
    for edge in actual.filter(it => it.a != it.b) {
      for spot in [edge.a, edge.at(0.5)] {
        margin = journey.carry_margin(journey.undo(spot))
        expect borders.any(border => border.distance(spot) <= margin)
      }
    }
  }
}

test "an edge has the same points in any line, even where the frame cuts it" (seed: Int, way: Way) {
  journey = Journey(:quilt, seed, way)
  var rng = random.new(seed)
  river = List.filled_by(8, _ => {
    inside = journey.anywhere(edit rng)
    Point { x: 1.5 * inside.x - 4.0, y: 1.5 * inside.y - 4.0 }
  })

  var expected = List<List<Point>>()
  for edge in line_edges(river) {
    for piece in journey.pieces([edge.b, edge.a]) {
      if expected.is_empty() or not journey.frame.has(edge.a) { expected.push([]) }
      edit last = expected[expected.size - 1]
      last.extend(piece.reversed())
      last.dedup()
    }
  }

  expect journey.pieces(river) == expected
  expect expected.all(piece => piece.all(point => journey.frame.has(point)))
}

const leeways: List<F64> = [0.00001, 0.0005, 0.02, 1.0]

test "a lighter line keeps its own points and its regions, and stays near the full one" (
  source: ValuedSource,
  seed: Int,
  way: Way,
) {
  journey = Journey(source, seed, way)
  var rng = random.new(seed)
  road = List.filled_by(4, _ => journey.anywhere(edit rng))
  (full, own) = (journey.line(road), road.map(point => journey.carry(point)))
  regions = itinerary(road, journey.before)
  for leeway in leeways {
    line = journey.line(road, leeway)
    expect_lighter(line, full, leeway * max(journey.frame.max.x, journey.frame.max.y))
    expect line.filter(point => own.has(point)) == own
    expect itinerary(line, journey.after) == regions
    expect journey.line(road.reversed(), leeway) == line.reversed()
  }

  // It's the same in a ring.
  leeway = leeways[rng.below(leeways.size)]
  carried = journey.polygon(Polygon { outline: road }, leeway)
  expect carried.polygon.outline + [own[0]] == journey.line(road + [road[0]], leeway)
  expect carried.area.is_near(area([carried.polygon]), 1e-12)
}

test "a lighter line that goes through corners and along borders gains and loses no region" (
  seed: Int,
  way: Way,
) {
  journey = Journey(:quilt, seed, way)
  var rng = random.new(seed)
  for _ in 0..4 {
    road = List.filled_by(2, _ => journey.landmark(edit rng))
    if road[0] == road[1] { continue }

    (full, line) = (journey.line(road), journey.line(road, leeways[rng.below(leeways.size)]))
    for (one, other) in [(line, full), (full, line)] {
      clear = itinerary(one, journey.after, margin: journey.hair())
      expect is_among(clear, itinerary(other, journey.after, margin: journey.hair() / 10_000.0))
    }
  }
}

// Says whether one itinerary is another with some visits left out.
fn is_among(visits: [Int?], all: [Int?]) -> Bool {
  var found = 0
  for visit in all {
    if found < visits.size and visits[found] == visit { found += 1 }
  }

  found == visits.size
}

test "half a pixel of leeway leaves out most of the points under the default options" {
  set_time_limit(120s)
  journey = Journey.of(atlas(1).regions, atlas_frame, Options {}, each(Way.all))
  var rng = random.new(1), kept = 0, added = 0
  for _ in 0..20 {
    road = List.filled_by(2, _ => journey.anywhere(edit rng))
    line = journey.line(road, 0.0005)
    expect itinerary(line, journey.after) == itinerary(road, journey.before)
    kept += line.size - 2
    added += journey.line(road).size - 2
  }

  expect kept < added / 10
}

// The thinnest of these are less than a cell of the grid across, and some have no area.
fn Journey.sliver(self, edit rng: Rng) -> List<Point> {
  base = Edge { a: @anywhere(edit rng), b: @anywhere(edit rng) }
  if rng.chance(0.2) {
    return [base.a, Point { ..base.b, y: base.a.y }, Point { ..base.a, x: 1.0 }]
  }

  apex = Edge { a: base.at(rng.float()), b: @anywhere(edit rng) }.at(1e-15.pow(rng.float()))
  [base.a, base.b, exact(apex)]
}

test "each carried ring keeps its direction, or the polygon says that one didn't" (
  seed: Int,
  way: Way,
) {
  journey = Journey(:quilt, seed, way)
  var rng = random.new(seed)
  for leeway in [0.0, 0.0005, 1.0] {
    holes = List.filled_by(rng.below(3), _ => journey.sliver(edit rng))
    given = Polygon { outline: journey.sliver(edit rng), holes }
    carried = journey.polygon(given, leeway)
    (before, after) = (given.rings(), carried.polygon.rings())
    expect carried.has_turned_ring
      == any i in 0..before.size { signed_area(before[i]) * signed_area(after[i]) < 0.0 }
  }
}
