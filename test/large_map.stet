// Resizes a map the size of a large country's counties, and carries points and roads through it.

import cartogram { Frame, Point, Region, Share, Warp }
import math { tau }
import random { Rng }
import ./maps/counties { counties_across, county }

const road_count = 1000
const points_per_road = 100

// Returns a winding road that's about five counties long.
fn local_road(edit rng: Rng) -> List<Point> {
  var at = Point { x: F64(counties_across) * rng.float(), y: F64(counties_across) * rng.float() }
  var road = List<Point>(), heading = tau * rng.float()
  for _ in 0..points_per_road {
    road.push(at)
    heading += 0.3 * rng.normal()
    at = Point { x: at.x + 0.05 * heading.cos(), y: at.y + 0.05 * heading.sin() }
  }

  road
}

// Says whether every road came out in one piece that has its own points, in good time.
fn carry_roads(warp: Warp, roads: [List<Point>], is_back: Bool, leeway: Share) -> Bool {
  start = Clock.monotonic()
  carried = roads.map(road => {
    if is_back { warp.carry_line_back(road, leeway) } else { warp.carry_line(road, leeway) }
  })

  time = Clock.monotonic() - start

  points = carried.sum(pieces => pieces.sum(piece => piece.size))
  way: Str = if is_back { "back" } else { "there" }
  Console.print("{roads.size} roads {way}, with a leeway of {leeway}: {points} points in {time}")
  for i, road in roads {
    [piece] = carried[i] else return false
    for point in road {
      moved = if is_back { warp.carry_back(point) } else { warp.carry(point) }
      if not piece.has(moved else return false) { return false }
    }
  }

  // With no leeway they get about five points for each of their own.
  time < 60s and (leeway == 0.0 or points < 2 * road_count * points_per_road)
}

fn main() -> u8 {
  var rng = random.new(1), regions = List<Region>()
  for i in 0..counties_across * counties_across {
    polygon = county(i % counties_across, i / counties_across)
    regions.push(Region {
      name: "county {i}",
      polygons: [polygon],
      value: (1.5 * rng.normal()).exp(),
    })
  }

  size = F64(counties_across)
  frame = Frame { min: Point { x: -8.0, y: -8.0 }, max: Point { x: size + 8.0, y: size + 8.0 } }
  start = Clock.monotonic()
  map = cartogram.resize(regions, frame)
  resized = Clock.monotonic()

  var strays = 0
  for i, region in regions {
    for corner in region.polygons[0].outline {
      moved = map.warp.carry(corner) else panic("the map is in its frame")
      if not map.regions[i].polygons[0].outline.has(moved) { strays += 1 }
    }
  }

  Console.print("{map.ending} after {map.total_errors.size - 1} steps, in {resized - start}")
  Console.print("carried every corner in {Clock.monotonic() - resized}, and {strays} strayed")

  roads = List.filled_by(road_count, _ => local_road(edit rng))
  are_roads_sound = [0.0, 0.0005].all(leeway => {
    carry_roads(map.warp, roads, false, leeway) and carry_roads(map.warp, roads, true, leeway)
  })

  if map.ending == :within_tolerance and strays == 0 and are_roads_sound { 0 } else { 1 }
}
