// Makes random maps of convex regions, whose neighbors list different points along their borders.

import cartogram { Point, Polygon, Region }
import math { pi }
import random { Rng }
import /test/helpers/sketch { ring }
import ../helpers/plain { area, distance, line_edges, trimmed }

pub const coast = "1.1,1.3 8.8,1.05 9.1,8.7 1.4,9"

// Cuts the largest piece near its middle at a random angle, until there are `count`.
pub fn shard_corners(seed: Int, count: Size) -> List<List<Point>> {
  var rng = random.new(seed), pieces: List<List<Point>> = [ring(coast)]
  while pieces.size < count {
    largest = pieces.find_max_by(it => area([Polygon { outline: it.map(point => trimmed(point)) }]))
    piece = pieces.remove(largest else panic("there's a piece"))
    middle = Point {
      x: math.sum_of(piece, it => it.x) / F64(piece.size) + 0.1 * (rng.float() - 0.5),
      y: math.sum_of(piece, it => it.y) / F64(piece.size) + 0.1 * (rng.float() - 0.5),
    }

    angle = pi * rng.float()
    pieces.extend([half(piece, middle, angle), half(piece, middle, angle + pi)])
  }

  pieces
}

// Returns the part of a convex piece that's to the left of a line.
fn half(piece: [Point], through: Point, angle: F64) -> List<Point> {
  var kept = List<Point>()
  for edge in line_edges(piece + [piece[0]]) {
    [from, to] = [edge.a, edge.b].map(it => {
      angle.cos() * (it.y - through.y) - angle.sin() * (it.x - through.x)
    }) else panic("an edge has two ends")

    if from > 0.0 { kept.push(edge.a) }
    if (from > 0.0) != (to > 0.0) { kept.push(edge.at(from / (from - to))) }
  }

  kept
}

// Each region gets points along its edges at a spacing of its own, from `finest` to four times it.
pub fn shards(seed: Int, count: Size, finest: F64) -> List<Region> {
  var rng = random.new(seed), regions = List<Region>()
  for i, corners in shard_corners(seed, count) {
    spacing = finest * (1.0 + 3.0 * rng.float())
    outline = line_edges(corners + [corners[0]]).flat_map(edge => {
      parts = (distance(edge.a, edge.b) / spacing).ceil().to_int() else panic("it's short")
      List.filled_by(parts, part => trimmed(edge.at(F64(part) / F64(parts))))
    })

    regions.push(Region { name: "r{i}", polygons: [Polygon { outline }], value: 1.0 })
  }

  regions
}
