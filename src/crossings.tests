// The search is proved to find just what the claims call a crossing, so these try that term itself.

fn map_of(places: [(Int, Int)], rings: [List<Int>]) -> Borders {
  Borders {
    points: places.map(((x, y)) => GridPoint { x, y }),
    rings: rings.map(corners => Ring { region: 0, corners, is_hole: false }),
    region_count: 1,
  }
}

// Adds a ring to a triangle whose corners are the points 0, 1 and 2. These places come after them.
fn fits_beside_triangle(places: List<(Int, Int)>, take corners: List<Int>) -> Bool {
  is_free_of_crossings(map_of([(2, 2), (6, 2), (2, 6)] + places, [[0, 1, 2], corners]))
}

test "rings may share edges or corners, or be apart" {
  expect fits_beside_triangle([(6, 6)], [1, 3, 2])
  expect fits_beside_triangle([(8, 2), (8, 4)], [1, 3, 4])
  expect fits_beside_triangle([(5, 4)], [3])
}

test "edges may not cross, or meet anywhere but at a point of both" {
  expect not fits_beside_triangle([(3, 3), (7, 7), (7, 5)], [3, 4, 5])
  expect not fits_beside_triangle([(4, 4), (7, 7), (7, 5)], [3, 4, 5])
  expect not fits_beside_triangle([(4, 2), (4, 0)], [0, 3, 4])
  expect not fits_beside_triangle([(6, 2), (8, 2), (8, 4)], [3, 4, 5])
  expect not fits_beside_triangle([(4, 4)], [3])
}

test "a ring may not cross itself" {
  expect not is_free_of_crossings(map_of([(0, 0), (4, 4), (4, 0), (0, 4)], [[0, 1, 2, 3]]))
}

// A search of every pair would run past the time limit.
test "long straight borders are searched quickly, whichever way they face" {
  size = 20_000
  (flips_x, flips_y) = (each(false, true), each(false, true))
  places = (List.filled_by(size, i => (i, 0)) + List.filled_by(size, i => (0, size - i))).map(
    ((x, y)) => (if flips_x { size - x } else { x }, if flips_y { size - y } else { y })
  )
  corners = List.filled_by(size, i => i) + List.filled_by(size, i => size + i)
  expect is_free_of_crossings(map_of(places, [corners]))

  expect not is_free_of_crossings(map_of(places + [places[777]], [corners, [2 * size]]))
}
