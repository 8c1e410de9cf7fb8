// Carries points that are near a border, where regions shrink or grow a great deal.

import cartogram { Options, Point, Polygon, Region }
import math { tau }
import random { Rng }
import ../helpers/carry { Way, carry, carry_line, only }
import ../helpers/plain { edges, holds, trimmed }
import ../helpers/sketch { at, page, ring, square_frame }
import ../maps/shards { shards }
import ../maps/squares { outbreak }
import ../maps/west_and_east { resized_pair }

test "a town stays in a region that shrinks a lot" {
  set_time_limit(120s)
  (west, town) = each(
    (1e6, at(6.95, 4.64)),
    (1e5, at(5.0001, 4.8)),
    (1e4, at(5.000001, 4.56)),
    (1e3, at(6.92, 5.99999998)),
  )

  map = resized_pair(west, 1.0)
  expect map.regions.map(it => holds(it.polygons, carry(map, town))) == [false, true]
  expect only(map.warp.carry_line([at(1.0, 1.0), town, at(9.0, 9.0)])).has(carry(map, town))
}

test "a town stays in a region that's worth nothing" {
  set_time_limit(120s)
  regions = outbreak(20, 10, 10)
  map = cartogram.resize(regions, square_frame(0.0, 20.0))
  for town in ring("10.5,9.99999 10.5,11.00001 9.7,10.00001 11.3,10.99999") {
    for i, it in regions {
      expect holds(map.regions[i].polygons, carry(map, town)) == holds(it.polygons, trimmed(town))
    }
  }
}

// The default `snap`, as a distance on the page.
const snap = 1e-8

// Returns a few regions and an islet, whose values may be zero or differ by any factor.
fn lopsided_map(seed: Int) -> List<Region> {
  var rng = random.new(seed)
  size = 0.3 * 0.0001.pow(rng.float())
  islet = [at(0.4, 0.6), at(0.4 + size, 0.6 + 0.3 * size), at(0.4 + 0.2 * size, 0.6 + size)]
  var regions: List<Region> = [
    Region { name: "islet", polygons: [Polygon { outline: islet.map(trimmed) }], value: 1.0 },
  ]

  spread = [1e-4, 1e-8, 1e-16, 1e-40][rng.below(4)]
  for it in shards(seed, 3, 10.0) {
    regions.push(Region {
      ..it,
      value: if rng.chance(0.2) { 0.0 } else { spread.pow(rng.float()) },
    })
  }

  regions
}

// Returns points on both sides of the borders, from just over `snap` away to a million times that.
fn towns(shapes: [List<Polygon>], edit rng: Rng) -> List<Point> {
  borders = shapes.flat_map(polygons => edges(polygons))
  var found = List<Point>()
  for _ in 0..20 {
    own = edges(shapes[rng.below(shapes.size)])
    place = own[rng.below(own.size)].at(if rng.chance(0.2) { 0.0 } else { rng.float() })
    (angle, away) = (tau * rng.float(), 2.0 * snap * 1e6.pow(rng.float().powi(2)))
    town = trimmed(at(place.x + away * angle.cos(), place.y + away * angle.sin()))
    if page.has(town) and borders.all(border => border.distance(town) > snap) { found.push(town) }
  }

  found
}

test "a point that's farther than `snap` from a border stays in its region, there and back" (
  seed: Int,
  draw: u8,
) {
  var rng = random.new(seed)
  regions = lopsided_map(seed)
  map = cartogram.resize(regions, page, Options { detail: 2, max_steps: Int(draw) % 64 })
  (ground, resized) = (regions.map(it => it.polygons), map.regions.map(it => it.polygons))
  for (before, after, way) in [(ground, resized, Way.there), (resized, ground, Way.back)] {
    for town in towns(before, edit rng) {
      moved = carry(map, town, way)
      expect after.map(it => holds(it, moved)) == before.map(it => holds(it, town))
      expect only(carry_line(map, [town, page.min], way)).first() == moved
    }
  }
}
