// Takes steps until the regions reach their targets.
//
// Steps stretch the mesh, and a stretched mesh folds easily. So the work is done in rounds, each of
// which starts with a new mesh, and with more points along any borders that have grown long.

import ./borders { Borders }
import ./grid { GridPoint }
import ./layout { triangulate }
import ./mesh { Mesh }
import ./pace { Goals }
import ./pressure { push, rubber_sheet }
import ./refine { refine }
import ./step { Rules, take_step }
import ./targets { total_error }
import ./warp { Stage }

// A round ends once some triangle's area has changed by this factor.
const max_strain = 2

// It has stalled if no step is safe and lowers the total error.
pub type Ending = within_tolerance | out_of_steps | stalled

pub data Limits { corner: GridPoint, longest_edge: F64, max_steps: Size }

// `errors` has the total error at the start, and after each step.
pub data Progress { borders: Borders, errors: List<F64>, stages: List<Stage> }

pub fn solve(take borders: Borders, goals: Goals, limits: Limits) -> (Progress, Ending) {
  error = total_error(borders.areas(borders.points), goals.targets)
  var progress = Progress { borders, errors: [error], stages: [] }
  while not goals.are_met(progress.borders.areas(progress.borders.points)) {
    if progress.errors.size > limits.max_steps { return (progress, :out_of_steps) }
    if not progress.run_round(goals, limits) { return (progress, :stalled) }
  }

  (progress, :within_tolerance)
}

// Returns false, and changes nothing, if it couldn't take a step.
fn Progress.run_round(edit self, goals: Goals, limits: Limits) -> Bool {
  var borders = copy @borders
  borders.drop_unused_points()
  var mesh = triangulate(borders, limits.corner) catch _ { panic("no step makes borders cross") }
  refine(edit mesh, edit borders, limits.longest_edge)

  sheet = rubber_sheet(mesh, limits.corner)
  rules = Rules { mesh, corner: limits.corner, borders, targets: goals.targets }
  var points = copy mesh.points
  errors_before = @errors.size
  loop {
    moves = push(sheet, borders, points, goals.wanted_growth(borders.areas(points)))
    step = take_step(rules, points, moves, @errors[@errors.size - 1]) else break
    points = step.points
    @errors.push(step.error)

    is_finished = @errors.size > limits.max_steps or goals.are_met(borders.areas(points))
    if is_finished or step.halvings > 0 or is_strained(mesh, points) { break }
  }

  if @errors.size == errors_before { return false }
  @borders = Borders { ..borders, points }
  @stages.push(Stage(mesh, points))
  true
}

fn is_strained(mesh: Mesh, points: [GridPoint]) -> Bool {
  for triangle in 0..mesh.triangle_count() {
    (before, after) = (mesh.twice_area(triangle, mesh.points), mesh.twice_area(triangle, points))
    if after > before * max_strain or before > after * max_strain { return true }
  }

  false
}
