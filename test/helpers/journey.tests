// Sets up a random map's warp in one of its directions, and picks places to carry through it.

import cartogram { CarriedPolygon, Cartogram, Frame, Options, Point, Polygon, Region, Share }
import random { Rng }
import ../maps/sources { ValuedSource }
import ./carry { Way, carry, carry_line, carry_polygon, only }
import ./plain { distance, trimmed }

// A warp in one of its directions, and each region's polygons at its start and its end.
pub data Journey {
  map: Cartogram,
  frame: Frame,
  way: Way,
  before: List<List<Polygon>>,
  after: List<List<Polygon>>,
}

pub fn Journey.new(source: ValuedSource, seed: Int, way: Way) -> Journey {
  (regions, frame) = source.draw(seed)
  max_steps = if source == :atlas { 4 } else { 200 }
  Journey.of(regions, frame, Options { max_steps, on_missing: :keep_area, detail: 8 }, way)
}

pub fn Journey.of(regions: [Region], frame: Frame, options: Options, way: Way) -> Journey {
  map = cartogram.resize(regions, frame, options)
  (ground, resized) = (regions.map(it => it.polygons), map.regions.map(it => it.polygons))
  (before, after) = if way == :back { (resized, ground) } else { (ground, resized) }
  Journey { map, frame, way, before, after }
}

pub fn Journey.hair(self) -> F64 { @frame.max.x / 1e6 }

pub fn Journey.carry(self, point: Point) -> Point { carry(@map, point, @way) }

pub fn Journey.undo(self, point: Point) -> Point { carry(@map, point, @way.opposite()) }

// Returns how far off a point may be once it's carried. That's a hair, or where the warp stretches
// more than a thousandfold, a hair for each thousandfold.
fn Journey.margin(self, point: Point, way: Way) -> F64 {
  (moved, step) = (carry(@map, point, way), @hair() / 1000.0)
  var margin = @hair()
  for (dx, dy) in [(step, 0.0), (-step, 0.0), (0.0, step), (0.0, -step)] {
    beside = Point { x: point.x + dx, y: point.y + dy }
    if @frame.has(beside) {
      margin = max(margin, distance(carry(@map, beside, way), moved))
    }
  }

  margin
}

pub fn Journey.carry_margin(self, point: Point) -> F64 { @margin(point, @way) }

pub fn Journey.undo_margin(self, point: Point) -> F64 { @margin(point, @way.opposite()) }

pub fn Journey.pieces(self, line: [Point], leeway: Share = 0.0) -> List<List<Point>> {
  carry_line(@map, line, @way, leeway)
}

pub fn Journey.line(self, line: [Point], leeway: Share = 0.0) -> List<Point> {
  only(@pieces(line, leeway))
}

pub fn Journey.polygon(self, polygon: Polygon, leeway: Share = 0.0) -> CarriedPolygon {
  carry_polygon(@map, polygon, @way, leeway)
}

pub fn Journey.anywhere(self, edit rng: Rng) -> Point {
  trimmed(Point { x: @frame.max.x * rng.float(), y: @frame.max.y * rng.float() })
}

// Edges between such places often go through corners, and along borders or the frame's sides.
pub fn Journey.landmark(self, edit rng: Rng) -> Point {
  if rng.chance(0.5) {
    outline = @before[rng.below(@before.size)][0].outline
    return outline[rng.below(outline.size)]
  }

  Point { x: @frame.max.x * F64(rng.below(5)) / 4.0, y: @frame.max.y * F64(rng.below(5)) / 4.0 }
}
