// Checks the rules for carried lines on random maps, both there and back.

import cartogram { Options, Point }
import random
import ../helpers/carry { Way }
import ../helpers/journey { Journey }
import ../helpers/plain { Edge, distance, itinerary, line_edges }
import ../helpers/sketch { page, ring }
import ../maps/atlases { atlas, atlas_frame }
import ../maps/sources { ValuedSource }
import ../maps/speck { speck_in_land }
import ../maps/west_and_east { pair }

test "an edge is carried where its points are, with no detours" (
  source: ValuedSource,
  seed: Int,
  way: Way,
) {
  journey = Journey(source, seed, way)
  var rng = random.new(seed)
  for i in 0..6 {
    a = if i == 0 { journey.anywhere(edit rng) } else { journey.landmark(edit rng) }
    b = journey.landmark(edit rng)
    if a != b { expect_carried_truly(journey, Edge { a, b }) }
  }
}

test "where the ground is squeezed a millionfold or more, each thousandfold costs at most a hair" {
  set_time_limit(120s)
  regions = each(pair(1e6, 1.0), speck_in_land())
  journey = Journey.of(regions, page, Options { detail: 8 }, each(Way.all))
  for edge in line_edges(ring("1,4.001 9,4.002 5,4 7,4 6,9 4.001,4.001 5,6")) {
    expect_carried_truly(journey, edge)
  }
}

fn expect_carried_truly(journey: Journey, edge: Edge) {
  line = journey.line([edge.a, edge.b])
  expect line.first() == journey.carry(edge.a) and line.last() == journey.carry(edge.b)
  expect line.all(point => journey.frame.has(point))
  expect journey.line([edge.b, edge.a]) == line.reversed()

  // Places on the edge land on the line, in order.
  stretches = line_edges(line)
  var reached = 0
  for i in 0..=64 {
    place = edge.at(F64(i) / 64.0)
    (spot, margin) = (journey.carry(place), journey.carry_margin(place))
    reached += stretches[reached..].find_where(it => it.distance(spot) <= margin)
      else panic("a place on the edge missed the line")
  }

  // Places on the line came from the edge, in order.
  var farthest = 0.0
  for stretch in stretches {
    expect stretch.a != stretch.b
    for spot in [stretch.at(0.5), stretch.b] {
      (origin, margin) = (journey.undo(spot), journey.undo_margin(spot))
      expect edge.distance(origin) <= margin
      expect distance(edge.a, origin) + margin >= farthest
      farthest = max(farthest, distance(edge.a, origin) - margin)
    }
  }
}

test "a road passes through the same regions in the same order" (
  source: ValuedSource,
  seed: Int,
  way: Way,
) {
  journey = Journey(source, seed, way)
  var rng = random.new(seed)
  road = List.filled_by(4, _ => journey.anywhere(edit rng))
  expect itinerary(journey.line(road), journey.after) == itinerary(road, journey.before)
}

test "straight roads meet the right regions under the default options" {
  set_time_limit(120s)
  journey = Journey.of(atlas(1).regions, atlas_frame, Options {}, each(Way.all))
  var rng = random.new(1)
  for _ in 0..20 {
    road = List.filled_by(2, _ => journey.anywhere(edit rng))
    expect itinerary(journey.line(road), journey.after) == itinerary(road, journey.before)
  }
}

test "an edge has the same points in any line, even where the frame cuts it" (seed: Int, way: Way) {
  journey = Journey(:quilt, seed, way)
  var rng = random.new(seed)
  river = List.filled_by(8, _ => {
    inside = journey.anywhere(edit rng)
    Point { x: 1.5 * inside.x - 4.0, y: 1.5 * inside.y - 4.0 }
  })

  var expected = List<List<Point>>()
  for edge in line_edges(river) {
    for piece in journey.pieces([edge.b, edge.a]) {
      if expected.is_empty() or not journey.frame.has(edge.a) { expected.push([]) }
      edit last = expected[expected.size - 1]
      last.extend(piece.reversed())
      last.dedup()
    }
  }

  expect journey.pieces(river) == expected
  expect expected.all(piece => piece.all(point => journey.frame.has(point)))
}
