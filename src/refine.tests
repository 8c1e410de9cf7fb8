import math { tau }
import ./grid { Grid }
import ./join { join }
import ./layout { triangulate }
import ./mesh { expect_tiling }
import ./shapes { Point, Polygon, Region }
import /test/helpers/sketch { page, region }

// Refines a map until no border's edge is longer than 1, and returns the regions' outlines.
fn refined(regions: [Region]) -> (Mesh, List<List<Point>>) {
  grid = Grid(page)
  var borders = join(regions, page, grid, 1000.0)
  var mesh = triangulate(borders, grid.far_corner)
  _ = refine(edit mesh, edit borders, 1.0 / grid.cell)
  expect_tiling(mesh, grid.far_corner)

  _ = borders.drop_unused_points()
  expect borders.points.size == Set.of(borders.rings.flat_map(ring => ring.corners)).size
  (mesh, borders.polygons(grid).map(polygons => polygons[0].outline))
}

test "both sides of a long border get the same new points" {
  (_, outlines) = refined([region("a", "1,1 5,1 5,9 1,9"), region("b", "5,1 9,1 9,9 5,9")])
  for outline in outlines {
    expect outline.size == 24
    heights = outline.filter(point => point.x == 5.0).map(point => point.y).sorted()
    expect heights == [1.0, 2.0, 3.0, 4.0, 5.0, 6.0, 7.0, 8.0, 9.0]
  }
}

test "a tiny region gets points of its own, at little cost to the rest of the mesh" {
  (mesh, outlines) = refined([region("a", "5,5 5.0001,5 5.0001,5.0001 5,5.0001")])
  expect outlines[0].size == 16
  expect mesh.points.size < 1000
}

test "a hairline gap doesn't fill the mesh with points" {
  (mesh, _) = refined([region("a", "1,1 9,1 9,8"), region("b", "1,1.0000001 9,8.0000001 1,8")])
  expect mesh.points.size < 1000
}

test "tiny regions that are far apart don't make the mesh fine between them" {
  (mesh, _) = refined([region("a", "2,2 2.0001,2 2,2.0001"), region("b", "8,8 8.0001,8 8,8.0001")])
  expect mesh.points.size < 1000
}

test "borders that run close together get points that face each other" {
  (_, outlines) =
    refined([region("a", "1,1 5,1 5,9"), region("b", "5.000001,2.3 9,5 5.000001,7.1")])
  for point in outlines[1].filter(it => it.x < 5.00001) {
    expect outlines[0].any(it => it.x == 5.0 and it.y.is_near(point.y, 0.00001))
  }
}

fn around(radius: F64, turns: F64) -> Point {
  Point { x: 5.0 + radius * (tau * turns).cos(), y: 5.0 + radius * (tau * turns).sin() }
}

// Returns how many points each of 3,000 slices costs at the default detail. The function gives a
// slice's outline from its start and its end, which are shares of a turn.
fn points_per_slice(outline: fn(F64, F64) -> List<Point>) -> Int {
  count = 3000
  slices = List.filled_by(count, i => {
    polygon = Polygon { outline: outline(F64(i) / F64(count), F64(i + 1) / F64(count)) }
    Region { name: "slice", polygons: [polygon], value: 1.0 }
  })

  grid = Grid(page)
  var borders = join(slices, page, grid, 1000.0)
  var mesh = triangulate(borders, grid.far_corner)
  _ = refine(edit mesh, edit borders, grid.longer_side() / 64.0)
  mesh.points.size / count
}

// A slice's side needs 32 points for its length alone.
test "thousands of regions that meet at one point are refined quickly, and not too finely" {
  set_time_limit(120s)
  points = points_per_slice((from, to) => [around(0.0, 0.0), around(4.0, from), around(4.0, to)])
  expect points < 100
}

// These go all the way round, so a point that's passed from one border to the next never runs out
// of borders.
test "any circle of thin regions is refined quickly, and not too finely" {
  set_time_limit(120s)
  (hub, off_center, lean) = each((0.0, 0.5, 0.0), (0.5, 0.0, 0.0), (0.01, 0.0, 0.1))
  points = points_per_slice((from, to) => {
    ends = [around(hub, to), around(hub, from)].map(it => Point { ..it, x: it.x + off_center })
    ends + [around(4.0, from + lean), around(4.0, to + lean)]
  })

  expect points < 100
}
