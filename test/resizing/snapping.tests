// Raises `snap` on maps that have no overlaps, or only slivers.

import cartogram { Frame, Options, Point, Polygon, Region }
import math { tau }
import random { Rng }
import ../helpers/plain { Edge, area, contact, distance, edges, has_cut, holds, trimmed }
import ../helpers/sketch { moved, page, region, ring }
import ../maps/shards { coast, shards }
import ../maps/sources { Source }
import ../maps/west_and_east { east_square, west_square }

test "corners that crowd within `snap` of each other's edges don't make an overlap" {
  regions = [
    region("North", "3,5 7,5 7,7 3,7"),
    region("Left", "3,5 5,5 5.01,4.99 6,4 3,4"),
    region("Right", "5,5 5.012,5 7,5 7,4 6,4 5.01,4.99"),
  ]

  map = cartogram.resize(regions, page, Options { snap: each(0.0, 0.0009, 0.001, 0.0011, 0.002) })
  expect map.ending == :within_tolerance
  for i, area in [8.0, 2.5, 1.5] {
    expect (map.regions[i].original_area - area).abs() <= 0.05
    expect contact(map.regions[i].polygons, map.regions[(i + 1) % 3].polygons) == :along_border
  }
}

fn to_thousandths(point: Point) -> Point {
  Point { x: (point.x * 1000.0).round() / 1000.0, y: (point.y * 1000.0).round() / 1000.0 }
}

test "a detailed map is accepted at a raised `snap`, and so is a rounded copy" {
  set_time_limit(120s)
  regions = shards(each(0..6), 50, 0.005)
  expect cartogram.resize(regions, page, Options { max_steps: 0 }) succeeds
  for snap in [0.00015, 0.0003, 0.001] {
    for given in [regions, moved(regions, to_thousandths)] {
      expect cartogram.resize(given, page, Options { snap, max_steps: 0 }) succeeds
    }
  }
}

test "a real overlap is refused at a raised `snap`" {
  west = region("West", each("3,4 5.1,4 5.1,6 3,6", "3,4 5,4 5.1,6 3,6"))
  regions = [west, region("East", east_square)]
  expect cartogram.resize(regions, page, Options { snap: 0.001 }) fails :overlap("West", "East", _)
}

// Most are near the spacing of a map's points, where corners crowd.
fn any_snap(edit rng: Rng) -> F64 {
  match rng.below(8) {
    0 => 0.0
    1 => 1.0.ldexp(-rng.below(40))
    2 => 1.0.ldexp(-rng.below(8))
    else => 0.001 * 30.0.pow(rng.float())
  }
}

// Moves every point in a direction of its own, by up to `most`. Most go nearly that far.
fn shaken(regions: [Region], frame: Frame, most: F64, edit rng: Rng) -> List<Region> {
  moved(regions, point => {
    (angle, length) = (tau * rng.float(), most * rng.float().pow(0.25))
    trimmed(Point {
      x: (point.x + length * angle.cos()).clamp(0.0, frame.max.x),
      y: (point.y + length * angle.sin()).clamp(0.0, frame.max.y),
    })
  })
}

// Shaking by under half of `snap` leaves slivers and gaps that are thinner than it.
test "a map with no overlap, or only slivers, is joined, and no border moves farther than `snap`" (
  source: Source,
  seed: Int,
  is_shaken: Bool,
) {
  var rng = random.new(seed)
  (clean, frame) = source.draw(seed)
  snap = any_snap(edit rng)
  reach = snap * frame.max.x
  given = if is_shaken { shaken(clean, frame, 0.499 * reach, edit rng) } else { clean }
  options = Options { snap, max_steps: 0, on_missing: :keep_area }
  map = cartogram.resize(given, frame, options) catch problem {
    :no_area(name) = problem else panic("it was refused: {problem}")
    lost = given.first_where(it => it.name == name) else panic("it's one of them")
    perimeter = math.sum_of(edges(lost.polygons), edge => distance(edge.a, edge.b))
    expect area(lost.polygons) <= 2.0 * reach * perimeter
    return
  }

  expect not has_cut(map.regions.flat_map(it => edges(it.polygons)))
  borders = given.flat_map(it => edges(it.polygons)).filter(edge => edge.a != edge.b)
  for _ in 0..30 {
    // These are only just farther than `snap` from some border.
    (place, angle) = (borders[rng.below(borders.size)].at(rng.float()), tau * rng.float())
    away = (1.0 + 0.5 * rng.float()) * reach + 1e-10
    town = trimmed(Point { x: place.x + away * angle.cos(), y: place.y + away * angle.sin() })
    if borders.any(border => border.distance(town) <= reach + 1e-10) { continue }
    for i, it in given {
      expect holds(map.regions[i].polygons, town) == holds(it.polygons, town)
    }
  }
}

test "rounding to the grid doesn't make a sliver an overlap, even if `snap` is only a few cells" {
  var rng = random.new(each(0..20))
  snap = 1.0.ldexp(each(-39, -38, -37))
  given = shaken(shards(82, 12, 0.04), page, 4.99 * snap, edit rng)
  expect cartogram.resize(given, page, Options { snap, max_steps: 0 }) succeeds
}

test "a shared border stays shared at any `snap`, whatever points its two sides list" (seed: Int) {
  var rng = random.new(seed)
  snap = any_snap(edit rng)
  map = cartogram.resize(shards(seed, 12, 0.04), page, Options {
    snap,
    max_steps: 0,
  }) catch :no_area(_) {
    return
  }

  var counts = Map<List<u64>, Int>()
  all = map.regions.flat_map(it => edges(it.polygons)).filter(edge => edge.a != edge.b)
  for edge in all { counts.increment(key(edge)) }

  shore = edges([Polygon { outline: ring(coast) }])
  for edge in all.filter(it => counts.get(key(it)) == 1) {
    expect shore.any(side => side.distance(edge.at(0.5)) <= 10.0 * snap + 1e-10)
  }
}

fn key(edge: Edge) -> List<u64> {
  [edge.a.x, edge.a.y, edge.b.x, edge.b.y].map(it => it.bits())
}

test "among slivers, it's the real overlap that's refused" (seed: Int) {
  var rng = random.new(seed)
  (clean, snap) = (shards(seed, 12, 0.04), 0.001 + 0.004 * rng.float())
  host = clean[rng.below(clean.size)]
  outline = host.polygons[0].outline
  x = math.sum_of(outline, it => it.x) / F64(outline.size)
  y = math.sum_of(outline, it => it.y) / F64(outline.size)
  guest = region("guest", "{x},{y} {x + 0.2},{y} {x},{y + 0.2}")

  given = shaken(clean, page, 4.99 * snap, edit rng) + [guest]
  expect cartogram.resize(given, page, Options { snap }) fails :overlap(name, "guest", _)
    and name == host.name
}

// That's a distance of 0.01.
const hundredth = Options { snap: 0.001, max_steps: 0 }

test "an overlap is a sliver just if it's thinner than `snap`, and lies along the borders" {
  (depth, is_sliver) = each((0.0095, true), (0.0115, false))
  (x, y) = (5.0 + depth, 4.0 + depth)
  other = each(
    "3,4 {x},4 {x},6 3,6",
    "3,4.005 {x},4.005 {x},5.995 3,5.995",
    "3,4 5,4 5,4.99 {x},5 5,5.01 5,6 3,6",
    "3,5 {x},5 3,5.1",
    "3,2 7,2 7,{y} {x},{y} {x},6 3,6",
  )

  regions = [region("a", other), region("b", east_square)]
  if is_sliver {
    map = cartogram.resize(regions, page, hundredth)
    expect contact(map.regions[0].polygons, map.regions[1].polygons) != :apart
  } else {
    expect cartogram.resize(regions, page, hundredth) fails :overlap("a", "b", _)
  }
}

test "a region's own rings may make a sliver, but no more" {
  (depth, is_sliver) = each((0.0095, true), (0.0115, false))
  x = 5.0 + depth
  shape = each(
    "3,4 {x},4.005 {x},5.995 3,6 + {east_square}",
    "3,4 5,4 5,4.505 5,6 3,6 / 4,4.5 {x},4.5 {x},5.5 4,5.5",
    "3,4 {x},4.005 {x},5.995 4,6 4,7 6,7 6,6 5,6 5,4 7,4 7,8 3,8",
  )

  if is_sliver {
    expect cartogram.resize([region("a", shape)], page, hundredth) succeeds
  } else {
    expect cartogram.resize([region("a", shape)], page, hundredth) fails :tangled("a", _)
  }
}

test "a needle that goes deep into a neighbor is refused, however thin it is" {
  regions = [region("a", "3,4 4,4 4,5 6,5 4,5.001 4,6 3,6"), region("b", east_square)]
  expect cartogram.resize(regions, page, hundredth) fails :overlap("a", "b", _)
}

test "a gap is closed even where its corners are only just apart" {
  regions = [region("a", west_square), region("b", "5.0095,4.005 7,4 7,6 5.0095,5.995")]
  map = cartogram.resize(regions, page, hundredth)
  expect contact(map.regions[0].polygons, map.regions[1].polygons) == :along_border
}
