import ./grid
import ./leg { landmarks }

const unit = 1 << 20

fn path_of(places: [(Int, Int)]) -> List<GridPoint> {
  places.map(((x, y)) => GridPoint { x: x * unit, y: y * unit })
}

// West runs from (2, 2) to (4, 6), and East from (4, 2) to (6, 6). The rest is sea.
fn west_and_east() -> Mesh {
  points = path_of([(2, 2), (4, 2), (6, 2), (6, 6), (4, 6), (2, 6)])
  var mesh = Mesh(points, GridPoint { x: 8 * unit, y: 8 * unit })
  for i in 0..6 { mesh.add_border(i, (i + 1) % 6) }
  mesh.add_border(1, 4)
  mesh
}

// Returns the first letter of each zone that a path passes through.
fn route(path: [GridPoint]) -> Text {
  mesh = west_and_east()
  rings = [[0, 1, 4, 5], [1, 2, 3, 4]].map(corners => Ring { region: 0, corners, is_hole: false })
  (starts, zones) = (landmarks(mesh, mesh.points), zones_of(mesh, rings))
  leg = Leg { mesh, before: mesh.points, after: mesh.points, landmarks: starts }
  samples = path_of([(1, 1), (3, 3), (5, 3)]).map(it => zones[mesh.locate(it, 0, mesh.points)])
  expect Set.of(samples).size == 3 and Set.of(zones).size == 3

  zoning = Zoning { zones }
  passed = Chart { leg, zoning }.itinerary(path, 100.0)
  passed.map(zone => ["s", "W", "E"][samples.find(zone) else panic("there are three")]).join("")
}

test "a path's zones come in order, once for each visit" {
  expect route(path_of([(0, 3), (8, 5)])) == "sWEs"
  expect route(path_of([(5, 3), (3, 3), (3, 5), (5, 5)])) == "EWE"
  expect route(path_of([(0, 0), (8, 0), (8, 8)])) == "s"
}

test "a path may go through corners, and along the edges of triangles" {
  expect route(path_of([(1, 0), (5, 8)])) == "sWs"
  expect route(path_of([(5, 0), (1, 8)])) == "sWs"
  expect route(path_of([(2, 2), (4, 6), (6, 2)])) == "WE"
}

test "touching a zone or running along its border isn't passing through it" {
  expect route(path_of([(0, 4), (4, 0)])) == "s"
  expect route(path_of([(4, 0), (4, 8)])) == "s"
  expect route(path_of([(3, 3), (4, 4), (3, 5)])) == "W"
  expect route(path_of([(2, 2), (6, 2), (6, 6)])) == ""
}

test "a path has to get beyond the margin to be in a zone" {
  (depth, expected) = each((-99, ""), (99, ""), (-101, "W"), (101, "E"))
  x = 4 * unit + depth
  expect route([GridPoint { x, y: 3 * unit }, GridPoint { x, y: 5 * unit }]) == expected
}

test "a point that's outside a zone is brought just inside it, even at a sharp corner" (
  x: u8,
  y: u8,
) {
  points = path_of([(1, 1), (7, 1), (7, 2)])
  var mesh = Mesh(points, GridPoint { x: 8 * unit, y: 8 * unit })
  for i in 0..3 { mesh.add_border(i, (i + 1) % 3) }
  zoning = Zoning {
    zones: zones_of(mesh, [Ring { region: 0, corners: [0, 1, 2], is_hole: false }]),
  }

  starts = landmarks(mesh, mesh.points)
  leg = Leg { mesh, before: mesh.points, after: mesh.points, landmarks: starts }
  chart = Chart { leg, zoning }

  // The zone on the left of the first edge comes first.
  point = GridPoint { x: unit - 8 + Int(x) % 32, y: unit - 8 + Int(y) % 16 }
  inside = chart.nearest_in(0, point) else panic("the wedge has room")
  expect every i in 0..3 { grid.turn(points[i], points[(i + 1) % 3], inside) > 0 }
  expect inside.distance(point) < 21.0
}
