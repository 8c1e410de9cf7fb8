// Checks that a carried polygon says when one of its rings has turned round.

import cartogram { Point, Polygon }
import random { Rng }
import ../helpers/carry { Way }
import ../helpers/journey { Journey }
import ../helpers/plain { Edge, signed_area, trimmed }
import ../helpers/sketch { polygon }
import ../maps/west_and_east { resized_pair }

test "a polygon says if a leeway turned one of its rings round" {
  (warp, sliver) = (resized_pair().warp, each("1,2 3,2 2,2.002", "1,2 9,2 5,1.999"))
  for text in [sliver, "0,0 9,0 9,9 0,9 / 7,7 8,7 8,8 / {sliver}"] {
    expect warp.carry_polygon(polygon(text), 0.0005).has_turned_ring
    expect not warp.carry_polygon(polygon(text)).has_turned_ring
  }
}

test "a plump polygon keeps its direction, whichever way its rings run" {
  outline = each("1,1 9,1 9,9 1,9", "1,9 9,9 9,1 1,1")
  hole = each("2,2 8,2 8,8 2,8", "2,8 8,8 8,2 2,2")
  (warp, given) = (resized_pair().warp, polygon("{outline} / {hole}"))
  expect not warp.carry_polygon(given, 0.001).has_turned_ring
  expect not warp.carry_polygon_back(given, 0.001).has_turned_ring
}

test "a ring that crosses itself may turn round with no leeway" {
  (warp, given) = (resized_pair().warp, polygon("3,4 7,6.1 7,4 3,6"))
  (carried, returned) = (warp.carry_polygon(given), warp.carry_polygon_back(given))
  expect (signed_area(given.outline) + 0.2).abs() <= 1e-9
  expect (signed_area(carried.polygon.outline) - 1.88).abs() <= 0.01 and carried.has_turned_ring
  expect (signed_area(returned.polygon.outline) + 2.32).abs() <= 0.01
  expect not returned.has_turned_ring
}

// The thinnest of these are less than a cell of the grid across, and some have no area.
fn any_sliver(journey: Journey, edit rng: Rng) -> List<Point> {
  base = Edge { a: journey.anywhere(edit rng), b: journey.anywhere(edit rng) }
  if rng.chance(0.2) {
    return [base.a, Point { ..base.b, y: base.a.y }, Point { ..base.a, x: 1.0 }]
  }

  apex = Edge { a: base.at(rng.float()), b: journey.anywhere(edit rng) }.at(1e-15.pow(rng.float()))
  [base.a, base.b, trimmed(apex)]
}

test "each carried ring keeps its direction, or the polygon says that one didn't" (
  seed: Int,
  way: Way,
) {
  journey = Journey(:quilt, seed, way)
  var rng = random.new(seed)
  for leeway in [0.0, 0.0005, 1.0] {
    holes = List.filled_by(rng.below(3), _ => any_sliver(journey, edit rng))
    given = Polygon { outline: any_sliver(journey, edit rng), holes }
    carried = journey.polygon(given, leeway)
    (before, after) = (given.rings(), carried.polygon.rings())
    expect carried.has_turned_ring
      == any i in 0..before.size { signed_area(before[i]) * signed_area(after[i]) < 0.0 }
  }
}
