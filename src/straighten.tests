fn path_of(places: [(u8, u8)]) -> List<GridPoint> { places.map(((x, y)) => GridPoint { x, y }) }

test "kinks and repeats go, and bends stay" {
  path = path_of([(0, 0), (0, 0), (21, 1), (20, 0), (50, 0), (49, 20), (50, 50)])
  expect straighten(path, 2.0) == path_of([(0, 0), (50, 0), (50, 50)])
}

test "a path that goes out and comes back keeps its far end" {
  path = path_of([(0, 0), (90, 0), (each(u8(0), 40), 0)])
  expect straighten(path, 2.0) == path
}

test "a run that mayn't be cut keeps more of its points" {
  path = path_of([(0, 0), (10, 1), (20, 0), (30, 1), (40, 0)])
  expect straighten_where(path, 2.0, run => run.size <= 3) == path_of([(0, 0), (20, 0), (40, 0)])
  expect straighten_where(path, 2.0, _ => false) == path
}

test "each point that's dropped is near the edge that replaces it" (places: List<(u8, u8)>) {
  path = Set.of(path_of(places + [(0, 0), (9, 9)])).keys()
  slack = each(2.0, 40.0)
  kept = straighten(path, slack)
  expect kept.first() == path.first() and kept.last() == path.last()

  var passed = 0
  for point in path {
    if point == kept[passed] {
      passed += 1
    } else {
      expect distance_to_segment(point, kept[passed - 1], kept[passed]) <= slack
    }
  }

  expect passed == kept.size
}
