import random

test "the tree finds what a search of every point finds" (seed: Int) {
  var rng = random.new(seed), points = List<GridPoint>()
  for _ in 0..200 {
    points.push(GridPoint { x: rng.below(40), y: rng.below(40) })
  }

  a = points[0]
  b = points[each(0, 1)]
  reach = each(0.0, 2.5)
  expected =
    List.filled_by(points.size, i => i).filter(i => distance_to_segment(points[i], a, b) <= reach)
  expect PointTree(points).near(a, b, reach).sorted() == expected
}

test "distance is to the segment, and not to its line" {
  a = GridPoint { x: 4, y: 0 }
  b = GridPoint { x: 8, y: 0 }
  expect distance_to_segment(GridPoint { x: 5, y: 3 }, a, b) == 3.0
  expect distance_to_segment(GridPoint { x: 0, y: 3 }, a, b) == 5.0
  expect distance_to_segment(GridPoint { x: 10, y: 0 }, a, b) == 2.0
}
