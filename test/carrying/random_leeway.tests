// Checks the rules for lines that are carried with a leeway on random maps, both there and back.

import cartogram { Options, Polygon }
import random
import ../helpers/carry { Way }
import ../helpers/journey { Journey }
import ../helpers/plain { area, expect_lighter, itinerary }
import ../maps/atlases { atlas, atlas_frame }
import ../maps/sources { ValuedSource }

const leeways: List<F64> = [0.00001, 0.0005, 0.02, 1.0]

test "a lighter line keeps its own points and its regions, and stays near the full one" (
  source: ValuedSource,
  seed: Int,
  way: Way,
) {
  journey = Journey(source, seed, way)
  var rng = random.new(seed)
  road = List.filled_by(4, _ => journey.anywhere(edit rng))
  (full, own) = (journey.line(road), road.map(point => journey.carry(point)))
  regions = itinerary(road, journey.before)
  for leeway in leeways {
    line = journey.line(road, leeway)
    expect_lighter(line, full, leeway * max(journey.frame.max.x, journey.frame.max.y))
    expect line.filter(point => own.has(point)) == own
    expect itinerary(line, journey.after) == regions
    expect journey.line(road.reversed(), leeway) == line.reversed()
  }

  // It's the same in a ring.
  leeway = leeways[rng.below(leeways.size)]
  carried = journey.polygon(Polygon { outline: road }, leeway)
  expect carried.polygon.outline + [own[0]] == journey.line(road + [road[0]], leeway)
  expect carried.area.is_near(area([carried.polygon]), 1e-12)
}

test "a lighter line that goes through corners and along borders gains and loses no region" (
  seed: Int,
  way: Way,
) {
  journey = Journey(:quilt, seed, way)
  var rng = random.new(seed)
  for _ in 0..4 {
    road = List.filled_by(2, _ => journey.landmark(edit rng))
    if road[0] == road[1] { continue }

    (full, line) = (journey.line(road), journey.line(road, leeways[rng.below(leeways.size)]))
    for (one, other) in [(line, full), (full, line)] {
      clear = itinerary(one, journey.after, margin: journey.hair())
      expect is_among(clear, itinerary(other, journey.after, margin: journey.hair() / 10_000.0))
    }
  }
}

// Says whether one itinerary is another with some visits left out.
fn is_among(visits: [Int?], all: [Int?]) -> Bool {
  var found = 0
  for visit in all {
    if found < visits.size and visits[found] == visit { found += 1 }
  }

  found == visits.size
}

test "half a pixel of leeway leaves out most of the points under the default options" {
  set_time_limit(120s)
  journey = Journey.of(atlas(1).regions, atlas_frame, Options {}, each(Way.all))
  var rng = random.new(1), kept = 0, added = 0
  for _ in 0..20 {
    road = List.filled_by(2, _ => journey.anywhere(edit rng))
    line = journey.line(road, 0.0005)
    expect itinerary(line, journey.after) == itinerary(road, journey.before)
    kept += line.size - 2
    added += journey.line(road).size - 2
  }

  expect kept < added / 10
}
