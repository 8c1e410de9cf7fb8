// Turns the regions' values into the areas that they should have.

import ./shapes { Problem, Region }

// What to do about regions that have no value: fail and name them, or hold them at their own area.
pub type OnMissing = refuse | keep_area

// The names of the regions that have no value, in order.
pub spec fn unvalued_names(regions: [Region]) -> [Text] {
  regions.filter(region => region.value is none).map(region => region.name)
}

// Every value that's given could be an area, and they aren't all zero.
pub spec fn has_usable_values(regions: [Region]) -> Bool {
  (every region in regions {
    if region.value is some(value) { value.is_finite() and value >= 0.0 }
  })
    and ((every region in regions { region.value is none })
      or any region in regions { region.value is some(value) and value > 0.0 })
}

// Checks the values, and returns the names of the regions that have none.
pub fn check_values(regions: [Region], on_missing: OnMissing) -> List<Text> fails Problem {
  spec is_refused = on_missing == :refuse and any region in regions { region.value is none }

  claim succeeds == (has_usable_values(regions) and not is_refused)
  claim if is_refused {
    fails :missing_values(names) and names == unvalued_names(regions)
  }

  claim if succeeds { result == unvalued_names(regions) }

  missing = regions.filter(region => region.value is none).map(region => region.name)
  if not missing.is_empty() and on_missing == :refuse { fail :missing_values(missing) }

  var has_positive = false
  for region in regions {
    value = region.value else continue
    if not (value.is_finite() and value >= 0.0) { fail :bad_value(region.name) }
    if value > 0.0 { has_positive = true }
  }

  if missing.size < regions.size and not has_positive { fail :all_values_zero }
  missing
}

// The sum of the values, when they're measured in some unit.
spec fn whole_value(regions: [Region], unit: F64) -> F64 {
  last = regions.last() else return 0.0
  others = whole_value(regions[..regions.size - 1], unit)
  if last.value is some(value) { others + value / unit } else { others }
}

// The area of the regions that have values.
spec fn valued_area(regions: [Region], areas: [F64]) -> F64 {
  if regions.is_empty() or areas.size < regions.size { return 0.0 }
  last = regions.size - 1
  others = valued_area(regions[..last], areas)
  if regions[last].value is none { others } else { others + areas[last] }
}

// One rate, which is the whole area over the whole value, turns each value into its target, to 14
// digits. A value that's under 1e-20 of the largest is left out, unless it's zero.
pub spec fn is_in_proportion(regions: [Region], areas: [F64], targets: [F64]) -> Bool {
  unit = largest_value(regions)
  rate = valued_area(regions, areas) / whole_value(regions, unit)
  targets.size == regions.size and every i, region in regions {
    if region.value is some(value) and (value == 0.0 or value / unit >= 1e-20) {
      (targets[i] - value / unit * rate).abs() <= 1e-14 * targets[i]
    }
  }
}

// The regions that have values share out the area that they cover, and the others keep theirs.
pub fn target_areas(regions: [Region], areas: [F64]) -> List<F64> {
  require areas.size == regions.size
  require areas.all(area => 0.5 <= area <= 1e25)  // That's from half a cell to the whole grid.
  proved require has_usable_values(regions)
  claim result.size == regions.size
  claim every i, region in regions {
    if region.value is none { identical(result[i], areas[i]) }
  }

  claim is_in_proportion(regions, areas, result)

  // No target is negative or NaN, and no region is to be smaller than one that's worth less.
  claim every target in result { target >= 0.0 and target.is_finite() }
  claim every i, region in regions {
    every j, other in regions {
      if region.value is some(a) and other.value is some(b) and a <= b { result[i] <= result[j] }
    }
  }

  // Each value is divided by the largest, since their plain sum could overflow.
  largest = largest_value(regions)
  var total_value = 0.0, total_area = 0.0
  for i, region in regions {
    invariant identical(total_value, whole_value(regions[..i], largest))
    invariant identical(total_area, valued_area(regions[..i], areas))
    invariant 0.0 <= total_value <= 1e17 and 0.0 <= total_area <= 1e55
    invariant every other in regions[..i] {
      if other.value is some(value) { value / largest <= total_value and total_area >= 0.5 }
    }

    value = region.value else continue
    total_value += value / largest
    total_area += areas[i]
  }

  targets = List.filled_by(regions.size, i => {
    value = regions[i].value else return areas[i]
    portion(value / largest, total_value, total_area)
  })

  prove every i, region in regions {
    every j, other in regions {
      if region.value is some(a) and other.value is some(b) and a <= b { targets[i] <= targets[j] }
    }
  } by {
    if region.value is some(a) and other.value is some(b) and a <= b {
      portions_keep_order(a, b, largest, total_value, total_area)
    }
  }

  targets
}

proof fn portions_keep_order(a: F64, b: F64, unit: F64, total_value: F64, total_area: F64) {
  require 0.0 <= a <= b, b / unit <= 1.0, unit > 0.0, unit.is_finite()
  require 1.0 <= total_value <= 1e17, 0.5 <= total_area <= 1e55
  claim portion(a / unit, total_value, total_area) <= portion(b / unit, total_value, total_area)
}

fn portion(value: F64, total_value: F64, total_area: F64) -> F64 {
  spec is_in_range = 0.0 <= value <= 1.0 <= total_value <= 1e17 and 0.5 <= total_area <= 1e55

  claim if is_in_range { 0.0 <= result <= total_area }
  claim if is_in_range and (value == 0.0 or value >= 1e-20) {
    (result - value * (total_area / total_value)).abs() <= 1e-14 * result
  }

  value / total_value * total_area
}

fn largest_value(regions: [Region]) -> F64 {
  claim if has_usable_values(regions) {
    every region in regions {
      if region.value is some(value) {
        0.0 <= value / result <= 1.0 and result > 0.0 and result.is_finite()
      }
    }
  }

  claim if has_usable_values(regions) and result > 0.0 {
    any region in regions { region.value is some(value) and value / result == 1.0 }
  }

  var largest = 0.0
  for i, region in regions {
    invariant if has_usable_values(regions) {
      largest.is_finite()
        and largest >= 0.0
        and (every other in regions[..i] {
          if other.value is some(value) { value <= largest }
        })
        and (largest == 0.0
          or any other in regions[..i] { other.value is some(value) and value == largest })
    }

    if region.value is some(value) { largest = max(largest, value) }
  }

  largest
}

spec fn sum_of(amounts: [F64]) -> F64 {
  last = amounts.last() else return 0.0
  sum_of(amounts[..amounts.size - 1]) + last
}

spec fn sum_of_distances(areas: [F64], targets: [F64]) -> F64 {
  if targets.is_empty() or areas.size < targets.size { return 0.0 }
  last = targets.size - 1
  sum_of_distances(areas, targets[..last]) + (areas[last] - targets[last]).abs()
}

// Returns the sum of each area's distance from its target, as a share of all the targets.
pub fn total_error(areas: [F64], targets: [F64]) -> F64 {
  require areas.size == targets.size
  claim identical(
    result,
    if areas.is_empty() { 0.0 } else { sum_of_distances(areas, targets) / sum_of(targets) },
  )

  if areas.is_empty() { return 0.0 }
  var misplaced = 0.0, total = 0.0
  for i, target in targets {
    invariant identical(misplaced, sum_of_distances(areas, targets[..i]))
    invariant identical(total, sum_of(targets[..i]))

    misplaced += (areas[i] - target).abs()
    total += target
  }

  misplaced / total
}

// Returns how far an area is over its target, as a share of that target. No area is near zero by
// that measure, so a target of zero is judged by how much of the original area is left.
pub fn relative_error(area: F64, target: F64, original: F64) -> F64 {
  (area - target) / if target > 0.0 { target } else { original }
}
