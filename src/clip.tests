import /test/helpers/sketch { page, ring }

fn parts(text: Str) -> List<List<Point>> { text.split('+').map(part => ring(part)) }

test "a line is cut wherever it leaves the frame" {
  (line, expected) = each(
    ("1,1 5,0 9,1", "1,1 5,0 9,1"),
    ("-5,2 5,2 5,-3 8,-3 8,2", "0,2 5,2 5,0 + 8,0 8,2"),
    ("-1,0 11,0", "0,0 10,0"),
    ("5,5 5,11 5,5", "5,5 5,10 + 5,10 5,5"),
    ("5,5 15,5 5,9 5,5", "5,5 10,5 + 10,7 5,9 5,5"),
    ("-2,3 4,-3", "0,1 1,0"),
    ("-1,1 1,-1", "0,0 0,0"),
  )

  expect clip(ring(line), page) == parts(expected)
}

test "a line that misses the frame has no parts" {
  expect clip(ring(each("", "-1,-1 -1,11", "-2,1 1,-2", "-1,-5e-324 11,-5e-324")), page).is_empty()
}

test "an edge is cut in the right place, however far away its ends are" {
  far = each(1e9, 1e17, 1e100, F64.max_value())
  expect clip(ring("{-far},{-far} {far},{far}"), page) == parts("0,0 10,10")
  expect clip(ring("{-far},2 {far},4"), page)[0].all(point => point.y.is_near(3.0, 1e-7))
  expect clip(ring("4,2 {far},{far / 2.0}"), page)[0][1].y.is_near(5.0, 1e-7)
}

test "any edge is cut at the same points of the frame, whichever way it runs" (a: Point, b: Point) {
  if not [a.x, a.y, b.x, b.y].all(it => it.is_finite()) { return }
  inside = clip([a, b], page)
  expect inside.all(part => part.all(point => page.has(point)))
  expect clip([b, a], page) == inside.map(part => part.reversed())
}

// Such edges often run along a side, or through a corner.
type Place = Int where -2 <= it <= 7

test "an edge keeps just the places on it that are in the frame" (ends: [Place; 4]) {
  [ax, ay, bx, by] = ends.map(it => 2.0 * F64(it)) else panic("there are four")
  along = List.filled_by(257, i => {
    Point { x: ax + (bx - ax) * F64(i) / 256.0, y: ay + (by - ay) * F64(i) / 256.0 }
  })

  inside = clip([along[0], along[256]], page)
  for point in along {
    is_kept = inside.any(part => {
      min(part[0].x, part[1].x) <= point.x <= max(part[0].x, part[1].x)
        and min(part[0].y, part[1].y) <= point.y <= max(part[0].y, part[1].y)
    })

    expect is_kept == page.has(point)
  }
}
