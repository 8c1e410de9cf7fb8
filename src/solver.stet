// Takes steps until the regions reach their targets.
//
// Steps stretch the mesh, and a stretched mesh folds easily. So the work is done in rounds, each of
// which starts with a new mesh, and with more points along any borders that have grown long.

import ./borders { Borders }
import ./grid { GridPoint }
import ./layout { triangulate }
import ./mesh { Mesh }
import ./pace { Goals }
import ./pressure { push }
import ./refine { refine }
import ./sheet { rubber_sheet }
import ./stage { Stage, Timeline }
import ./step { Rules, is_on_same_sides, is_unfolded, take_step }
import ./targets { total_error }
import ./terms/rounds {
  Redrawing, Round, is_numbered, is_round, leads_to, redrawing_has_two_parts, redrawn, redraws,
}
import ./terms/frame { is_in_frame, keeps_lines, keeps_places, moves_safely }
import ./terms/links { links }

// A round ends once some triangle's area has changed by this factor.
const max_strain = 2

// It has stalled if no step is safe and lowers the total error.
pub type Ending = within_tolerance | out_of_steps | stalled

pub data Limits { far_corner: GridPoint, longest_edge: F64, max_steps: Size }

pub data Progress {
  borders: Borders,
  // The total error at the start, and after each step.
  errors: List<F64>,
  timeline: Timeline,
}

// Each error is below the one before, and the last is that of these borders.
pub spec fn is_history(errors: [F64], borders: Borders, goals: Goals) -> Bool {
  errors.size >= 1
    and borders.region_count == goals.targets.size
    and (every i in 1..errors.size { errors[i] < errors[i - 1] })
    and identical(errors[errors.size - 1], total_error(borders.areas(), goals.targets))
}

pub fn solve(take borders: Borders, goals: Goals, limits: Limits) -> (Progress, Ending) {
  claim is_history(result.0.errors, result.0.borders, goals)
  claim leads_to(borders, result.0.timeline.stages, result.0.borders)
  claim every stage in result.0.timeline.stages { moves_safely(stage, limits.far_corner) }
  claim result.0.errors.size <= limits.max_steps + 1
  claim identical(result.0.errors[0], total_error(borders.areas(), goals.targets))
  claim if result.1 == :out_of_steps { result.0.errors.size == limits.max_steps + 1 }
  claim (result.1 == :within_tolerance) == goals.are_met(result.0.borders.areas())

  error = total_error(borders.areas(), goals.targets)
  var progress = Progress { borders, errors: [error], timeline: Timeline() }
  while not goals.are_met(progress.borders.areas()) {
    // All that's proved of the final borders follows from this trail of rounds.
    invariant leads_to(old borders, progress.timeline.stages, progress.borders)

    if progress.errors.size > limits.max_steps { return (progress, :out_of_steps) }
    if not progress.run_round(goals, limits) { return (progress, :stalled) }
  }

  (progress, :within_tolerance)
}

// Returns false, and changes nothing, if it couldn't take a step.
fn Progress.run_round(edit self, goals: Goals, limits: Limits) -> Bool {
  proved require is_history(@errors, @borders, goals) and @errors.size <= limits.max_steps
  claim is_history(@errors, @borders, goals) and @errors.size <= limits.max_steps + 1
  claim identical(@errors[0], (old @errors)[0])
  claim if not result {
    identical(@borders, old @borders) and identical(@timeline.stages, old @timeline.stages)
  }

  claim if result {
    @timeline.stages.last() is some(stage)
      and identical(@timeline.stages, old @timeline.stages + [stage])
      and is_round(old @borders, stage, @borders)
      and moves_safely(stage, limits.far_corner)
  }

  var borders = copy @borders
  (mesh, spacings, redrawing) = remesh(edit borders, limits)
  sheet = rubber_sheet(mesh, borders, spacings, limits.far_corner)
  rules = Rules { mesh, far_corner: limits.far_corner, targets: goals.targets }
  errors_before = @errors.size
  spec rings = borders.rings
  loop {
    invariant borders.rings == rings
      and is_on_same_sides(mesh.points, borders.points, limits.far_corner)
    invariant errors_before <= @errors.size <= limits.max_steps
    invariant if @errors.size == errors_before {
      identical(@errors, old @errors)
    } else {
      is_history(@errors, borders, goals)
        and is_unfolded(mesh, borders.points)
        and is_in_frame(borders.points, limits.far_corner)
    }

    moves = push(sheet, borders, goals.wanted_growth(borders.areas()))
    step = take_step(rules, borders, moves, @errors[@errors.size - 1]) else break
    borders = step.borders
    @errors.push(step.error)

    is_finished = @errors.size > limits.max_steps or goals.are_met(borders.areas())
    if is_finished or step.cuts > 0 or is_strained(mesh, borders.points) { break }
  }

  if @errors.size == errors_before { return false }
  spec round = Round { before: @borders, redrawing, after: borders }
  @timeline.add(Stage(mesh, borders.points, proof_only(round)), borders.rings)
  @borders = borders
  true
}

// Lays the borders into a new mesh, and refines both. Returns the spacing at each point as well.
fn remesh(edit borders: Borders, limits: Limits) -> (Mesh, List<F64>, ProofOnly<Redrawing>) {
  claim borders.region_count == old borders.region_count
  claim redraws(result.2, old borders.rings, borders.rings)
  claim borders.points == result.0.points
    and keeps_places(result.2.numbers, old borders.points, borders.points)
  claim keeps_lines(result.2.waypoints, borders.points)

  numbers = borders.drop_unused_points()
  spec renamed = borders.rings
  var mesh = triangulate(borders, limits.far_corner) catch _ {
    panic("no step makes borders cross")
  }

  spec first_waypoint = mesh.points.size
  (spacings, waypoints) = refine(edit mesh, edit borders, limits.longest_edge)
  spec redrawing = Redrawing { numbers, waypoints, first_waypoint }
  prove every i, ring in old borders.rings {
    is_numbered(numbers, links(ring)) and links(borders.rings[i]) == redrawn(redrawing, links(ring))
  } by {
    redrawing_has_two_parts(redrawing, ring, renamed[i])
  }

  (mesh, spacings, proof_only(redrawing))
}

fn is_strained(mesh: Mesh, points: [GridPoint]) -> Bool {
  for triangle in 0..mesh.triangle_count() {
    (before, after) = (mesh.twice_area(triangle, mesh.points), mesh.twice_area(triangle, points))
    if after > before * max_strain or before > after * max_strain { return true }
  }

  false
}
