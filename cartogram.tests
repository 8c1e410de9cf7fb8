import ./test/helpers/carry { carry }
import ./test/helpers/sketch { page, region, ring }
import ./test/maps/speck { speck_in_land }
import ./test/maps/west_and_east { east_square, pair }

const coarse = Options { detail: 8 }

test "areas end up in proportion to the values" {
  map = resize(pair(3.0, 1.0), page, coarse)
  expect map.ending == :within_tolerance
  expect map.regions.map(it => it.target_area) == [6.0, 2.0]
  expect map.regions[0].area.is_near(6.0, 0.06) and map.regions[1].area.is_near(2.0, 0.02)
  expect map.total_errors[0] == 0.5
}

test "a map that's already right comes back as it was" {
  regions = pair(7.0, 7.0)
  map = resize(regions, page)
  expect map.regions.map(it => it.polygons) == regions.map(it => it.polygons)
  expect map.total_errors == [0.0] and map.ending == :within_tolerance
}

test "a map with no regions has nothing to do" {
  map = resize([], page)
  expect map.regions.is_empty() and map.ending == :within_tolerance
}

test "a map that runs out of steps says how far each region still has to go" {
  map = resize(pair(99.0, 1.0), page, Options { ..coarse, max_steps: 1 })
  expect map.ending == :out_of_steps and map.total_errors.size == 2
  expect map.regions[1].error > 1.0
  for it in map.regions {
    expect it.error.is_near(it.area / it.target_area - 1.0, 1e-12)
  }
}

test "a missing value is refused, unless the region is to keep its area" {
  regions = pair(3.0, 1.0) + [region("unknown", "3,6 7,6 7,7 3,7", none)]
  expect resize(regions, page) fails :missing_values(["unknown"])

  map = resize(regions, page, Options { ..coarse, on_missing: :keep_area })
  expect map.missing == ["unknown"]
  expect map.regions.map(it => it.target_area) == [6.0, 2.0, 4.0]
  expect map.regions[2].area.is_near(4.0, 0.04)
}

test "regions that all lack a value come back as they were" {
  regions = pair(none, none)
  map = resize(regions, page, Options { on_missing: :keep_area })
  expect map.regions.map(it => it.polygons) == regions.map(it => it.polygons)
  expect map.missing == ["West", "East"] and map.total_errors == [0.0]
}

test "regions that share a name keep their own values" {
  regions = pair(3.0, 1.0) + [region("unknown", "3,6 7,6 7,7 3,7", none)]
  twins = regions.map(it => Region { ..it, name: "twin" })
  map = resize(twins, page, Options { ..coarse, on_missing: :keep_area })
  expect map.missing == ["twin"] and map.regions.map(it => it.target_area) == [6.0, 2.0, 4.0]
}

test "a gap is closed if it's within `snap`, and otherwise stays open" {
  regions = [region("a", "0.001,4 5,4 5,6 0.001,6", 3.0), region("b", "5.001,4 7,4 7,6 5.001,6")]
  (snap, is_closed) = each((0.00009, false), (0.00011, true))
  map = resize(regions, page, Options { ..coarse, snap })
  (a, b) = (map.regions[0].polygons[0].outline, map.regions[1].polygons[0].outline)
  expect map.ending == :within_tolerance
  expect a.any(point => b.has(point)) == is_closed and (a[0].x == 0.0) == is_closed
}

test "a ring that's closed but for rounding noise comes back closed" {
  regions = [region("a", "3,4 5,4 5,6 3,6 3,4.000000000000001", 3.0), region("b", east_square)]
  outline = resize(regions, page, coarse).regions[0].polygons[0].outline
  expect outline.first() == outline.last()
}

test "a ring or a spike with no area is carried along" {
  regions = [
    region("a", "3,4 5,4 5,6 3,6 3,5 2,5 3,5 + 1,1 + 8,8 9,9", 9.0),
    region("b", east_square),
  ]

  map = resize(regions, page, coarse)
  expect map.ending == :within_tolerance
  for i, polygon in regions[0].polygons {
    outline = map.regions[0].polygons[i].outline
    expect polygon.outline.all(it => map.warp.carry(it) is some(moved) and outline.has(moved))
  }
}

test "a region whose value is zero all but vanishes" {
  map = resize(pair(1.0, 0.0), page, coarse)
  expect map.ending == :within_tolerance and map.missing.is_empty()
  expect 0.0 < map.regions[1].area <= 0.04
}

test "hairline gaps and specks of detail don't hold the map back" {
  regions = [
    region("a", "2,2 5,2 5,5 4.9999999,5.0000001 2,5", 1.0),
    region("b", "5.0000001,2.37 6,2.37 6,5 5.0000001,5", 9.0),
    region("c", "2,5.0000002 8,5.0000002 8,8 2,8", 2.0),
  ]

  expect resize(regions, page, Options { ..coarse, max_steps: 30 }).ending == :within_tolerance
}

test "a speck can grow a millionfold, and a strip can shrink as much" {
  expect resize(each(speck_in_land(), pair(1.0, 1e-6)), page, coarse).ending == :within_tolerance
}

test "a region's corners are carried to exactly where the region has them" {
  regions = pair(9.0, 1.0)
  map = resize(regions, page, coarse)
  for i, given in regions {
    for corner in given.polygons[0].outline {
      expect map.warp.carry(corner) is some(moved) and map.regions[i].polygons[0].outline.has(moved)
    }
  }
}

test "the frame's corners stay put, and its sides slide along themselves" {
  map = resize(pair(9.0, 1.0), page, coarse)
  for corner in ring("0,0 10,0 10,10 0,10") { expect map.warp.carry(corner) == corner }
  expect map.warp.carry(Point { x: 5.0, y: 10.0 }) is some(moved)
    and moved.y == 10.0
    and moved.x > 5.0
}

test "a point outside the frame can't be carried" {
  map = resize(pair(9.0, 1.0), page, coarse)
  for x in [-0.1, 10.1, F64.nan()] { expect map.warp.carry(Point { x, y: 5.0 }) is none }
}

test "strips that fill the frame are stretched evenly" {
  strips = [region("a", "0,0 5,0 5,10 0,10", 4.0), region("b", "5,0 10,0 10,10 5,10", 1.0)]
  map = resize(strips, page, Options { ..coarse, tolerance: 1e-6 })
  for (from, to) in [(2.5, 4.0), (5.0, 8.0), (7.5, 9.0)] {
    moved = carry(map, Point { x: from, y: 3.0 })
    expect moved.x.is_near(to, 1e-4) and moved.y.is_near(3.0, 1e-4)
  }
}

test "a border that's jagged at every scale doesn't need many more steps" {
  var border = ring("5,2 5,8")
  for _ in 0..12 {
    var finer: List<Point> = [border[0]]
    for i in 1..border.size {
      (a, b) = (border[i - 1], border[i])
      (dx, dy) = (b.x - a.x, b.y - a.y)
      aside = if i == 1 or i == border.size - 1 { 0.0 } else if i % 2 == 0 { 0.12 } else { -0.12 }
      finer.extend([Point { x: a.x + dx / 2.0 - aside * dy, y: a.y + dy / 2.0 + aside * dx }, b])
    }

    border = finer
  }

  regions = [
    Region { name: "left", polygons: [Polygon { outline: border + ring("2,8 2,2") }], value: 9.0 },
    Region { name: "right", polygons: [Polygon { outline: border + ring("8,8 8,2") }], value: 1.0 },
  ]

  map = resize(regions, page, coarse)
  expect map.ending == :within_tolerance and map.total_errors.size <= 6
}
