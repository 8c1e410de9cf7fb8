import math

fn valued(values: [F64?]) -> List<Region> {
  List.filled_by(values.size, i => Region { name: "r{i}", polygons: [], value: values[i] })
}

test "values share out the area in proportion" {
  expect target_areas(valued([1.0, 3.0, 0.0]), [2.0, 2.0, 4.0]) == [2.0, 6.0, 0.0]
}

test "values whose sum would overflow still share it" {
  expect target_areas(valued([1.5e308, 1.5e308]), [1.0, 3.0]) == [2.0, 2.0]
}

test "a region with no value keeps its area, and gives none of it to the others" {
  expect target_areas(valued([1.0, none, 3.0]), [2.0, 5.0, 2.0]) == [1.0, 5.0, 3.0]
}

// Adding up is only tested, since the proof gives no bound on the rounding of a long sum.
test "the targets add up to the area that there was" (draws: List<(F64, u32)>) {
  values: List<F64?> = draws.filter(it => it.0.is_finite()).map(it => it.0.abs())
  regions = valued(values + [1e-300])
  areas = List.filled_by(regions.size, i => 0.5 + F64(draws.get(i)?.1 else 0))
  whole = math.sum(areas)
  expect math.sum(target_areas(regions, areas)).is_near(whole, 1e-12 * whole)
}

test "every missing value is named, whether or not it's refused" {
  regions = valued([none, 0.0, 2.0, none])
  expect check_values(regions, :refuse) fails :missing_values(["r0", "r3"])
  expect check_values(regions, :keep_area) == ["r0", "r3"]
  expect check_values(valued([none]), :keep_area) == ["r0"]
}

test "a value that can't be an area is refused" {
  value = each(-1.0, F64.nan(), F64.infinity())
  expect check_values(valued([1.0, value]), :keep_area) fails :bad_value("r1")
}

test "values that are all zero are refused" {
  expect check_values(valued([0.0, none, 0.0]), :keep_area) fails :all_values_zero
}

expect total_error([3.0, 1.0], [2.0, 2.0]) == 0.5
expect total_error([], []) == 0.0
expect relative_error(3.0, 2.0, 9.0) == 0.5
expect relative_error(1.0, 2.0, 9.0) == -0.5
expect relative_error(1.0, 0.0, 4.0) == 0.25
