fn ties_of(count: Int, pairs: [(Int, Int)]) -> List<List<Int>> {
  var ties = List<List<Int>>.filled(count, [])
  for (a, b) in pairs {
    if a == b { continue }
    ties[a].push(b)
    ties[b].push(a)
  }

  ties
}

test "every point comes once, hubs and all" (pairs: List<(u8, u8)>, spokes: u8) {
  count = 40
  hub = List.filled_by(Int(spokes) % count, other => (7, other))
  ties = ties_of(count, hub + pairs.map(((a, b)) => (Int(a) % count, Int(b) % count)))
  expect elimination_order(ties).sorted() == List.filled_by(count, point => point)
}

test "a tree is taken from its leaves, which makes no new ties" {
  ties = ties_of(63, List.filled_by(62, i => (i + 1, i / 2)))
  order = elimination_order(ties)
  for position, point in order {
    expect ties[point].count(other => order[position..].has(other)) <= 1
  }
}
