// Turns the regions' values into the areas that they should have.

import ./shapes { Problem, Region }

// What to do about regions that have no value: fail and name them, or hold them at their own area.
pub type OnMissing = refuse | keep_area

// Checks the values, and returns the names of the regions that have none.
pub fn check_values(regions: [Region], on_missing: OnMissing) -> List<Text> fails Problem {
  claim if succeeds {
    every region in regions {
      if region.value is none { on_missing == :keep_area and result.has(region.name) }
    }
  }

  claim if succeeds { result.size == regions.count(region => region.value is none) }

  missing = regions.filter(region => region.value is none).map(region => region.name)
  if not missing.is_empty() and on_missing == :refuse { fail :missing_values(missing) }

  var has_positive = false
  for region in regions {
    value = region.value else continue
    if not (value.is_finite() and value >= 0.0) { fail :bad_value(region.name) }
    if value > 0.0 { has_positive = true }
  }

  if missing.size < regions.size and not has_positive { fail :all_values_zero }
  missing
}

// The regions that have values share out the area that they cover, and the others keep theirs.
pub fn target_areas(regions: [Region], areas: [F64]) -> List<F64> {
  require areas.size == regions.size
  claim result.size == regions.size
  claim every i, region in regions {
    if region.value is none { identical(result[i], areas[i]) }
  }

  var largest = 0.0
  for region in regions {
    if region.value is some(value) { largest = max(largest, value) }
  }

  // Each value is divided by the largest, since their plain sum could overflow.
  var total_value = 0.0, total_area = 0.0
  for i, region in regions {
    value = region.value else continue
    total_value += value / largest
    total_area += areas[i]
  }

  List.filled_by(regions.size, i => {
    value = regions[i].value else return areas[i]
    value / largest / total_value * total_area
  })
}

// Returns the sum of each area's distance from its target, as a share of all the targets.
pub fn total_error(areas: [F64], targets: [F64]) -> F64 {
  require areas.size == targets.size

  if areas.is_empty() { return 0.0 }
  var misplaced = 0.0, total = 0.0
  for i, target in targets {
    misplaced += (areas[i] - target).abs()
    total += target
  }

  misplaced / total
}

// Returns how far an area is over its target, as a share of that target. No area is near zero by
// that measure, so a target of zero is judged by how much of the original area is left.
pub fn relative_error(area: F64, target: F64, original: F64) -> F64 {
  (area - target) / if target > 0.0 { target } else { original }
}
