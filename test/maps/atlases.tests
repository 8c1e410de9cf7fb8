// Makes random maps that look like real ones: dozens of regions whose borders are curved or jagged,
// with lakes, enclaves and exclaves.

import cartogram { Frame, Point, Polygon, Region }
import math { pi, tau }
import random { Rng }

// The regions are the cells of a lattice whose corners are shaken.
const cells_across = 6

pub const atlas_frame = Frame { min: Point { x: 0.0, y: 0.0 }, max: Point { x: 9.0, y: 8.5 } }

// A line from one junction to the next, and the regions that were drawn along it.
pub data Border { points: List<Point>, regions: List<Int> = [] }

pub data Atlas { regions: List<Region>, borders: List<Border> }

type Style = straight | arc | meander | fractal | teeth

pub fn atlas(seed: Int) -> Atlas {
  var rng = random.new(seed), map = Atlas { regions: [], borders: [] }
  size = cells_across + 1
  var junctions = List<Point>()
  for i in 0..size * size {
    (x, y) = (F64(i % size) + 1.3 + 0.2 * rng.float(), F64(i / size) + 1.1 + 0.2 * rng.float())
    junctions.push(rounded(x, y))
  }

  var lines = Map<(Int, Int), Int>()
  for cell in 0..cells_across * cells_across {
    if cell > 0 and rng.chance(0.08) { continue }

    owner = map.choose_owner(edit rng)
    first = cell / cells_across * size + cell % cells_across
    corners = [first, first + 1, first + size + 1, first + size]
    var outline = List<Point>()
    for i, from in corners {
      to = corners[(i + 1) % 4]
      (low, high) = (min(from, to), max(from, to))
      if not lines.has((low, high)) {
        lines[(low, high)] = map.borders.size
        map.borders.push(Border { points: line(edit rng, junctions[low], junctions[high]) })
      }

      edit border = map.borders[lines.get((low, high)) else panic("it was just drawn")]
      border.regions.push_unique(owner)
      outline.extend((if from < to { border.points } else { border.points.reversed() })[1..])
    }

    var polygon = Polygon { outline: if rng.chance(0.5) { outline } else { outline.reversed() } }
    if rng.chance(0.15) {
      shore = circle(edit rng, corners.map(corner => junctions[corner]))
      polygon.holes.push(shore)
      map.regions.push(region(edit rng, map.regions.size, [Polygon { outline: shore }]))
      map.borders.push(Border { points: shore, regions: [owner, map.regions.size - 1] })
    }

    map.regions[owner].polygons.push(polygon)
  }

  map
}

// Most cells are a new region, and some are another part of an earlier one.
fn Atlas.choose_owner(edit self, edit rng: Rng) -> Int {
  if not @regions.is_empty() and rng.chance(0.1) { return rng.below(@regions.size) }
  @regions.push(region(edit rng, @regions.size, []))
  @regions.size - 1
}

fn region(edit rng: Rng, index: Int, take polygons: List<Polygon>) -> Region {
  value = if index > 0 and rng.chance(0.03) { 0.0 } else { rng.normal().exp() }
  Region { name: "r{index}", polygons, value }
}

// Each line keeps inside a narrow diamond between its ends, so no two of them cross.
fn line(edit rng: Rng, a: Point, b: Point) -> List<Point> {
  (dx, dy) = (b.x - a.x, b.y - a.y)
  profile(edit rng).map(it => rounded(a.x + it.x * dx - it.y * dy, a.y + it.x * dy + it.y * dx))
}

// Returns a line from (0, 0) to (1, 0).
fn profile(edit rng: Rng) -> List<Point> {
  height = 0.24 * rng.float() - 0.12
  match Style.all[rng.below(Style.all.size)] {
    :straight => graph(1, _ => 0.0)
    :arc => graph(24, x => height * (pi * x).sin())
    :meander => graph(48, x => height * (pi * x).sin() * (5.0 * tau * x).sin())
    :teeth => graph(32, x => 0.4 * min(x, 1.0 - x) * (32.0 * pi * x).cos())
    :fractal => roughened(edit rng, roughened(edit rng, roughened(edit rng, graph(1, _ => 0.0))))
  }
}

fn graph(pieces: Int, height: fn(F64) -> F64) -> List<Point> {
  List.filled_by(pieces + 1, i => {
    x = F64(i) / F64(pieces)
    Point { x, y: if 0 < i < pieces { height(x) } else { 0.0 } }
  })
}

// Gives each edge a spike, to its left or its right.
fn roughened(edit rng: Rng, points: [Point]) -> List<Point> {
  var finer: List<Point> = [points[0]]
  for i in 1..points.size {
    (a, b) = (points[i - 1], points[i])
    (dx, dy) = (b.x - a.x, b.y - a.y)
    spike = if rng.chance(0.5) { 0.2 } else { -0.2 }
    for (along, aside) in [(0.38, 0.0), (0.5, spike), (0.62, 0.0)] {
      finer.push(Point { x: a.x + along * dx - aside * dy, y: a.y + along * dy + aside * dx })
    }

    finer.push(b)
  }

  finer
}

// Returns a small closed ring in the middle of a cell.
fn circle(edit rng: Rng, corners: [Point]) -> List<Point> {
  (x, y) = (math.sum_of(corners, it => it.x) / 4.0, math.sum_of(corners, it => it.y) / 4.0)
  radius = 0.04 + 0.1 * rng.float()
  List.filled_by(21, i => {
    angle = tau * F64(i % 20) / 20.0
    rounded(x + radius * angle.cos(), y + radius * angle.sin())
  })
}

// The plain geometry is exact only for coordinates that have a limited number of bits.
fn rounded(x: F64, y: F64) -> Point {
  Point { x: x.ldexp(30).round().ldexp(-30), y: y.ldexp(30).round().ldexp(-30) }
}
