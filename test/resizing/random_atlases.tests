// Checks the rules on maps with dozens of curved and jagged regions, under the default options.

import cartogram { Cartogram, Options, Point, Polygon }
import ../helpers/carry { carry }
import ../helpers/plain { area, edges, has_cut, holds, signed_area }
import ../helpers/sketch { rings }
import ../maps/atlases { Atlas, atlas, atlas_frame }

// A point's exact bits, which can be a key.
type Place = (u64, u64)

test "an atlas is resized soundly under the default options" {
  set_time_limit(120s)
  given = atlas(each(0..8))
  map = cartogram.resize(given.regions, atlas_frame)
  expect given.regions.size >= 24 and map.ending == :within_tolerance
  expect_sound(given, map)
}

test "an atlas is sound wherever the work stops" (seed: Int, draw: u8) {
  given = atlas(seed)
  options = Options { detail: 8, max_steps: Int(draw) % 6 }
  expect_sound(given, cartogram.resize(given.regions, atlas_frame, options))
}

fn expect_sound(given: Atlas, map: Cartogram) {
  all = map.regions.flat_map(region => edges(region.polygons))
  expect not has_cut(all)
  expect all.all(edge => atlas_frame.has(edge.a) and atlas_frame.has(edge.b))

  expect_same_borders(given, map)
  expect_same_rings(given, map)
  expect_true_report(given, map)
  expect_towns_stay(given, map)
}

// Each border has to be one run of points in every region that it bounded, and a point may be in no
// other region. Since no edges cut, regions then touch nowhere else.
fn expect_same_borders(given: Atlas, map: Cartogram) {
  corners = Set.of(given.borders.flat_map(it => it.points.map(point => place(carry(map, point)))))
  var expected = Map<Place, Set<Int>>()
  for border in given.borders {
    waypoints = border.points.map(point => carry(map, point))
    runs =
      border.regions.map(region => run_through(map.regions[region].polygons, waypoints, corners))
    expect runs.all(run => run == runs[0])
    for point in runs[0] {
      expected.get_or_insert(place(point), Set()).extend(border.regions)
    }
  }

  var actual = Map<Place, Set<Int>>()
  for index, region in map.regions {
    for ring in rings(region.polygons) {
      for point in ring { _ = actual.get_or_insert(place(point), Set()).add(index) }
    }
  }

  expect actual == expected
}

// Returns the part of a ring that goes through the waypoints in order, and through no other corner.
fn run_through(polygons: [Polygon], waypoints: [Point], corners: Set<Place>) -> List<Point> {
  for ring in rings(polygons) {
    for way in [ring, ring.reversed()] {
      start = way.find(waypoints[0]) else continue
      var run = List<Point>(), passed = 0
      for point in way[start..] + way[..=start] {
        if run.last() == point { continue }
        run.push(point)
        if not corners.has(place(point)) { continue }
        if point != waypoints[passed] { break }
        passed += 1
        if passed == waypoints.size { return run }
      }
    }
  }

  panic("a region lost one of its borders")
}

// Each ring keeps its direction, its starting corner and whether it repeats its first point.
fn expect_same_rings(given: Atlas, map: Cartogram) {
  for i, region in given.regions {
    (before, after) = (rings(region.polygons), rings(map.regions[i].polygons))
    expect after.size == before.size
    for j, ring in after {
      expect ring[0] == carry(map, before[j][0])
      expect (ring.first() == ring.last()) == (before[j].first() == before[j].last())
      expect signed_area(ring) * signed_area(before[j]) > 0.0
    }
  }
}

// These odd offsets keep the points off every border.
fn expect_towns_stay(given: Atlas, map: Cartogram) {
  for i, region in given.regions {
    corner = region.polygons[0].outline[0]
    for offset in [-35.0 / 1024.0, 37.0 / 1024.0] {
      town = Point { x: corner.x + offset, y: corner.y + 29.0 / 2048.0 }
      expect holds(map.regions[i].polygons, carry(map, town)) == holds(region.polygons, town)
    }
  }
}

fn expect_true_report(given: Atlas, map: Cartogram) {
  var whole_value = 0.0, whole_area = 0.0, misplaced = 0.0
  for region in given.regions {
    whole_value += region.value else panic("an atlas has every value")
    whole_area += area(region.polygons)
  }

  for i, region in map.regions {
    (original, actual) = (area(given.regions[i].polygons), area(region.polygons))
    target = whole_area * (given.regions[i].value else panic("as above")) / whole_value
    expect region.original_area.is_near(original, 1e-12) and region.area.is_near(actual, 1e-12)
    expect region.target_area.is_near(target, 1e-12)
    expect region.error.is_near(
      (actual - target) / if target > 0.0 { target } else { original },
      1e-9,
    )
    misplaced += (actual - target).abs()
  }

  expect map.total_errors.last() is some(last) and last.is_near(misplaced / whole_area, 1e-12)
  expect map.missing.is_empty()
}

fn place(point: Point) -> Place { (point.x.bits(), point.y.bits()) }
