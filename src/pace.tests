fn goals(originals: [F64], targets: [F64], frame_area: F64) -> Goals {
  Goals { originals, targets, frame_area, tolerance: 0.01 }
}

test "a region asks to reach its target, but at most to double or halve" {
  areas = [1.0, 10.0, 4.0]
  expect goals(areas, [9.0, 1.0, 5.0], 100.0).wanted_growth(areas) == [1.0, -5.0, 1.0]
}

test "in a full frame, regions gain only what others give up" {
  expect goals([1.0, 9.0], [9.0, 1.0], 10.0).wanted_growth([1.0, 9.0]) == [1.0, -1.0]
  expect goals([6.0, 4.0], [10.0, 0.0], 10.0).wanted_growth([6.0, 4.0]) == [2.0, -2.0]
}

test "a region that's worth nothing stops shrinking, unless its area is needed" {
  areas = [1023.0, 1.0]
  expect goals([512.0, 512.0], [1024.0, 0.0], 9000.0).wanted_growth(areas) == [1.0, 0.0]
  expect goals([512.0, 512.0], [1024.0, 0.0], 1024.0).wanted_growth(areas) == [0.5, -0.5]
}

test "the goals are met when every region is within the tolerance" {
  both = goals([100.0, 100.0], [200.0, 0.0], 900.0)
  expect both.are_met([199.0, 0.5])
  expect not both.are_met([197.0, 0.5]) and not both.are_met([200.0, 1.5])
}
