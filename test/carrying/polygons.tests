// Carries polygons through a warp, and back.

import cartogram { Polygon }
import random
import ../helpers/carry { Way, carry, only, run }
import ../helpers/journey { Journey }
import ../helpers/plain { area, edges, signed_area }
import ../helpers/sketch { at, hair, polygon, ring }
import ../maps/sources { ValuedSource }
import ../maps/west_and_east { east_square, resized_pair, west_square }

test "districts keep their form, share their edge and add up to their region" {
  map = resized_pair()
  left = map.warp.carry_polygon(polygon("3,4 3,6 4,6 4,4"))
  right = map.warp.carry_polygon(polygon("5,4 5,6 4,6 4,4 5,4"))
  (open, closed) = (left.polygon.outline, right.polygon.outline)
  expect open[0] == carry(map, at(3.0, 4.0)) and open.last() != open[0] and signed_area(open) < 0.0
  expect closed[0] == carry(map, at(5.0, 4.0)) and closed.last() == closed[0]
  expect signed_area(closed) > 0.0

  (top, bottom) = (carry(map, at(4.0, 6.0)), carry(map, at(4.0, 4.0)))
  expect run(open, top, bottom).size > 2 and run(open, top, bottom) == run(closed, top, bottom)
  expect (left.area + right.area).is_near(map.regions[0].area, 1e-9)
}

test "a closing edge is carried like any other, whichever way it runs" {
  map = resized_pair()
  given = ring(each("4,4 5,4 5,6 4,6", "4,6 5,6 5,4 4,4"))
  outline = map.warp.carry_polygon(Polygon { outline: given }).polygon.outline
  expect outline + [outline[0]] == only(map.warp.carry_line(given + [given[0]]))
}

test "a polygon's area is its outline's, less its holes'" {
  map = resized_pair()
  sea = map.warp.carry_polygon(polygon("0,0 10,0 10,10 0,10 / {west_square}"))
  expect sea.area.is_near(100.0 - map.regions[0].area, 1e-9)
  expect sea.area.is_near(area([sea.polygon]), 1e-12)
}

test "a resized region is carried back to where it was" {
  map = resized_pair()
  east = map.warp.carry_polygon_back(map.regions[1].polygons[0])
  square = edges([polygon(east_square)])
  for edge in edges([east.polygon]) {
    expect square.any(side => side.distance(edge.a) <= hair and side.distance(edge.b) <= hair)
  }

  expect east.area.is_near(4.0, 1e-9)
}

test "a polygon with a point outside the frame is refused, and the first is given" {
  map = resized_pair()
  for text in ["9,4 11,5 9,6", "9,4 11,5 12,6 / 13,5", "1,1 9,1 9,9 / 5,4 11,5 6,5"] {
    expect map.warp.carry_polygon(polygon(text)) fails :outside_frame(it) and it == at(11.0, 5.0)
    expect map.warp.carry_polygon_back(polygon(text)) fails :outside_frame(it)
      and it == at(11.0, 5.0)
  }
}

test "a polygon with a coordinate that isn't finite is refused" {
  map = resized_pair()
  bad = ring("1,1 2,1") + [at(2.0, each(F64.nan(), F64.infinity()))]
  for it in [Polygon { outline: bad }, Polygon { outline: ring("0,0 9,0 9,9"), holes: [bad] }] {
    expect map.warp.carry_polygon(it) fails :not_finite(_)
    expect map.warp.carry_polygon_back(it) fails :not_finite(_)
  }
}

test "a ring that has repeats or no area keeps its form" {
  map = resized_pair(100.0)
  (given, expected) = each(
    ("", ""),
    ("2,2", "2,2"),
    ("2,2 2,2 2,2", "2,2 2,2"),
    ("2,2 3,3", "2,2 3,3"),
    ("2,2 2,2 3,2 3,2 3,3 2,2 2,2", "2,2 3,2 3,3 2,2"),
    ("2,2 3,2 3,3 2,2.000000000000001", "2,2 3,2 3,3 2,2"),
  )

  carried = map.warp.carry_polygon(polygon("{given} / {given}"))
  expect carried.polygon == polygon("{expected} / {expected}") and carried.area == 0.0
}

test "a district that follows a region's borders comes out on them" (
  source: ValuedSource,
  seed: Int,
  way: Way,
) {
  journey = Journey(source, seed, way)
  index = random.new(seed).below(journey.before.size)
  for i, given in journey.before[index] {
    (carried, expected) = (journey.polygon(given), journey.after[index][i])
    expect carried.area.is_near(area([carried.polygon]), 1e-12)
    expect carried.area.is_near(area([expected]), 1e-6)
    expect carried.polygon.outline[0] == journey.carry(given.outline[0])

    (actual, borders) = (edges([carried.polygon]), edges([expected]))
    for edge in actual.filter(it => it.a != it.b) {
      for spot in [edge.a, edge.at(0.5)] {
        margin = journey.carry_margin(journey.undo(spot))
        expect borders.any(border => border.distance(spot) <= margin)
      }
    }
  }
}
