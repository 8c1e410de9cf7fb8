// Takes steps until the regions reach their targets.
//
// Steps stretch the mesh, and a stretched mesh folds easily. So the work is done in rounds, each of
// which starts with a new mesh, and with more points along any borders that have grown long.

import ./borders { Borders }
import ./grid { GridPoint }
import ./layout { triangulate }
import ./mesh { Mesh }
import ./pace { Goals }
import ./pressure { push, rubber_sheet }
import ./refine { refine }
import ./step { Rules, take_step }
import ./targets { total_error }

// A round ends once some triangle's area has changed by this factor.
const max_strain = 2

// It has stalled if no step is safe and lowers the total error.
pub type Ending = within_tolerance | out_of_steps | stalled

pub data Limits { corner: GridPoint, longest_edge: F64, max_steps: Size }
pub data Solution { borders: Borders, errors: List<F64>, ending: Ending }

pub fn solve(take borders: Borders, goals: Goals, limits: Limits) -> Solution {
  var errors: List<F64> = [total_error(borders.areas(borders.points), goals.targets)]
  var current = borders
  loop {
    if goals.are_met(current.areas(current.points)) {
      return Solution { borders: current, errors, ending: :within_tolerance }
    }

    if errors.size > limits.max_steps {
      return Solution { borders: current, errors, ending: :out_of_steps }
    }

    current = run_round(current, goals, limits, edit errors)
      else return Solution { borders: current, errors, ending: :stalled }
  }
}

// Returns where the borders got to, or none if they couldn't take a step.
fn run_round(start: Borders, goals: Goals, limits: Limits, edit errors: List<F64>) -> Borders? {
  var borders = copy start
  borders.drop_unused_points()
  var mesh = triangulate(borders, limits.corner) catch _ { panic("no step makes borders cross") }
  refine(edit mesh, edit borders, limits.longest_edge)

  sheet = rubber_sheet(mesh, limits.corner)
  rules = Rules { mesh, corner: limits.corner, borders, targets: goals.targets }
  var points = copy mesh.points
  errors_before = errors.size
  while errors.size <= limits.max_steps {
    areas = borders.areas(points)
    if goals.are_met(areas) { break }

    moves = push(sheet, borders, points, goals.wanted_growth(areas))
    step = take_step(rules, points, moves, errors[errors.size - 1]) else break
    points = step.points
    errors.push(step.error)
    if step.halvings > 0 or is_strained(mesh, points) { break }
  }

  if errors.size == errors_before { return none }
  Borders { ..borders, points }
}

fn is_strained(mesh: Mesh, points: [GridPoint]) -> Bool {
  for triangle in 0..mesh.triangle_count() {
    (before, after) = (mesh.twice_area(triangle, mesh.points), mesh.twice_area(triangle, points))
    if after > before * max_strain or before > after * max_strain { return true }
  }

  false
}
