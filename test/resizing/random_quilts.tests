// Checks the rules of resizing on small, awkward random maps, as a user would see them.

import cartogram { Cartogram, Frame, Options, Point, Region }
import random { Rng }
import ../helpers/carry { carry }
import ../helpers/plain { area, contact, edges, holds }
import ../helpers/sketch { moved, rings, square_frame }
import ../maps/quilts { quilt, quilt_frame, quilt_size }

// A quilt either fills its frame, or is tilted so that rounding takes corners off their edges.
type Setting = tight | tilted

fn Setting.place(self, point: Point) -> Point {
  match self {
    :tight => point
    :tilted => Point {
      x: 7.1 + 0.9 * point.x - 0.3 * point.y,
      y: 1.7 + 0.3 * point.x + 0.9 * point.y,
    }
  }
}

fn Setting.frame(self) -> Frame {
  if self == :tight { quilt_frame } else { square_frame(0.0, 23.3) }
}

fn Setting.resize(self, regions: [Region], max_steps: Size) -> Cartogram {
  placed = moved(regions, point => @place(point))
  cartogram.resize(placed, @frame(), Options { max_steps, on_missing: :keep_area, detail: 8 })
}

// Some runs stop early, so that the steps on the way are judged too.
fn step_limit(draw: u8) -> Size {
  if draw % 2 == 0 { 200 } else { Int(draw) % 16 }
}

test "borders don't cross, and regions touch just as they did" (
  seed: Int,
  setting: Setting,
  draw: u8,
) {
  regions = quilt(seed)
  map = setting.resize(regions, step_limit(draw))

  all = map.regions.flat_map(region => edges(region.polygons))
  expect not all.any(edge => edge.a == edge.b or all.any(other => edge.cuts(other)))
  expect all.all(edge => setting.frame().has(edge.a) and setting.frame().has(edge.b))

  for i in 0..regions.size {
    for j in 0..i {
      before = contact(regions[i].polygons, regions[j].polygons)
      expect contact(map.regions[i].polygons, map.regions[j].polygons) == before
    }
  }
}

test "a shared border has the same points on both sides" (seed: Int, setting: Setting, draw: u8) {
  regions = quilt(seed)
  map = setting.resize(regions, step_limit(draw))
  before = regions.map(region => edges(region.polygons))
  after = map.regions.map(region => edges(region.polygons))

  // Spots along each edge have to end up on an edge of every region that they were on.
  for i, outline in before {
    for edge in outline {
      for share in [1.0 / 512.0, 201.0 / 512.0, 411.0 / 512.0] {
        spot = Point {
          x: edge.a.x + share * (edge.b.x - edge.a.x),
          y: edge.a.y + share * (edge.b.y - edge.a.y),
        }

        landed = carry(map, setting.place(spot))
        near = after[i].filter(it => it.distance(landed) < 1e-7)
        for j, other in before {
          if other.any(it => it.has(spot)) { expect near.any(it => after[j].has(it)) }
        }
      }
    }
  }
}

test "the areas and errors are those of the shapes, and the targets are reached" (
  seed: Int,
  setting: Setting,
) {
  regions = quilt(seed)
  map = setting.resize(regions, 200)
  expect map.ending == :within_tolerance
  expect map.missing == regions.filter(it => it.value is none).map(it => it.name)

  targets = plain_targets(regions, setting)
  for i, region in map.regions {
    actual = area(region.polygons)
    expect region.name == regions[i].name and region.area.is_near(actual, 1e-9)
    expect region.original_area.is_near(plain_area(regions[i], setting), 1e-8)
    expect region.target_area.is_near(targets[i], 1e-8)

    scale = if regions[i].value == 0.0 { plain_area(regions[i], setting) } else { targets[i] }
    expect region.error.is_near((actual - targets[i]) / scale, 1e-8) and region.error.abs() <= 0.01
  }
}

test "no step increases the total error" (seed: Int, setting: Setting, draw: u8) {
  regions = quilt(seed)
  targets = plain_targets(regions, setting)
  steps = Int(draw) % 12
  maps = [steps, steps + 1].map(limit => setting.resize(regions, limit))
  errors = maps.map(map => plain_total_error(map, targets))
  expect errors[1] <= errors[0]

  for i, map in maps {
    expect map.total_errors.size <= steps + i + 1
    expect map.total_errors.reversed().is_sorted()
    expect map.total_errors.last() is some(last) and last.is_near(errors[i], 1e-9)
  }
}

test "a carried point stays in its region, or in none" (seed: Int, setting: Setting, draw: u8) {
  regions = quilt(seed)
  map = setting.resize(regions, step_limit(draw))
  for x in 0..quilt_size {
    for y in 0..quilt_size {
      // These odd offsets keep the point off every border.
      point = Point { x: F64(x) + 131.0 / 256.0, y: F64(y) + 227.0 / 512.0 }
      landed = carry(map, setting.place(point))
      for i, region in regions {
        expect holds(map.regions[i].polygons, landed) == holds(region.polygons, point)
      }
    }
  }
}

test "rounding noise changes no ring by more than the noise" (seed: Int) {
  var rng = random.new(seed), clean = quilt(seed)
  for edit region in clean {
    for edit polygon in region.polygons {
      if rng.chance(0.5) { polygon.outline.push(polygon.outline[0]) }
      for edit hole in polygon.holes { hole.push(hole[0]) }
    }
  }

  var noisy = copy clean
  for edit region in noisy {
    for edit polygon in region.polygons {
      shake(edit polygon.outline, edit rng)
      for edit hole in polygon.holes { shake(edit hole, edit rng) }
    }
  }

  expected = Setting.tilted.resize(clean, 0).regions.flat_map(it => rings(it.polygons))
  actual = Setting.tilted.resize(noisy, 0).regions.flat_map(it => rings(it.polygons))
  expect actual.map(ring => ring.size) == expected.map(ring => ring.size)
  for i, ring in actual {
    expect (ring.first() == ring.last()) == (expected[i].first() == expected[i].last())
    for j, point in ring {
      expect point.x.is_near(expected[i][j].x, 1e-8) and point.y.is_near(expected[i][j].y, 1e-8)
    }
  }
}

// Moves each point by up to a few dozen of the grid's cells, which is well within `snap`.
fn shake(edit ring: [Point], edit rng: Rng) {
  for edit point in ring {
    point = Point { x: point.x + 1e-9 * rng.float(), y: point.y + 1e-9 * rng.float() }
  }
}

fn plain_area(region: Region, setting: Setting) -> F64 {
  area(region.polygons) * if setting == :tight { 1.0 } else { 0.9 }
}

fn plain_targets(regions: [Region], setting: Setting) -> List<F64> {
  var values = 0.0, areas = 0.0
  for region in regions {
    values += region.value else continue
    areas += plain_area(region, setting)
  }

  regions.map(
    region => region.value.map(value => areas * value / values) else plain_area(region, setting)
  )
}

fn plain_total_error(map: Cartogram, targets: [F64]) -> F64 {
  var misplaced = 0.0, total = 0.0
  for i, target in targets {
    misplaced += (area(map.regions[i].polygons) - target).abs()
    total += target
  }

  misplaced / total
}
