// Warps adjoining regions until their areas reflect the values that they're given.

pub module

import ./src/borders { Borders }
import ./src/crossings { is_free_of_crossings }
import ./src/grid { Grid }
import ./src/join { join }
import ./src/pace { Goals }
import ./src/shapes
import ./src/solver { solve }
import ./src/targets { check_values, is_in_proportion, target_areas, total_error, unvalued_names }
import ./src/terms/area { twice_enclosed }
import ./src/terms/contact { has_no_crossing }
import ./src/terms/drawing { shows }
import ./src/terms/frame { keeps_to_frame, moves_safely, the_frame_is_kept }
import ./src/terms/neighbors { has_no_new_neighbors, no_new_neighbors_appear }
import ./src/terms/rounds { leads_to }
import ./src/terms/sharing { keeps_shared_borders, shared_borders_are_kept }
import ./src/warp { final_borders, stages_of }

pub type Point = shapes.Point
pub type Share = shapes.Share
pub type Frame = shapes.Frame
pub type Polygon = shapes.Polygon
pub type Region = shapes.Region
pub type Problem = shapes.Problem
pub type CarriedPolygon = shapes.CarriedPolygon
pub type CarryProblem = shapes.CarryProblem
pub type OnMissing = targets.OnMissing
pub type Ending = solver.Ending
pub type Warp = warp.Warp

pub type Detail = Int where it >= 1

pub data Options {
  // The work is done once every region's error is within this.
  tolerance: Share = 0.01,
  max_steps: Size = 200,
  on_missing: OnMissing = :refuse,
  // An edge gets more points if it's longer than the frame's longer side divided by this. Time and
  // memory grow with its square.
  detail: Detail = 64,
  // Borders that are this close count as touching. It's a share of the frame's longer side.
  snap: Share = 1e-9,
}

pub data ResizedRegion {
  name: Text,
  // These are the polygons that were given, in the same order, with more points.
  polygons: List<Polygon>,
  area: F64,
  original_area: F64,
  // If the region has no value, this is its original area.
  target_area: F64,
  // At 0.02 it's 2% larger than its target. If the target is zero, it has 2% of its area left.
  error: F64,
}

pub data Cartogram {
  // These are in the order that they were given.
  regions: List<ResizedRegion>,
  // The names of the regions that had no value.
  missing: List<Text>,
  ending: Ending,
  // The total error at the start, and after each step. It's the sum of every region's distance from
  // its target area, as a share of the regions' whole area.
  total_errors: List<F64>,
  // This carries anything else, such as a city, a road or a district, along with the map or back.
  warp: Warp,
}

// Reshapes the regions so that their areas are in proportion to their values, and add up to what
// they did before. If it can't get there, it returns the closest map that it reached.
pub fn resize(regions: [Region], frame: Frame, options: Options = Options {}) -> Cartogram
    fails Problem {
  // Every step lowers the total error.
  claim if succeeds {
    1 <= result.total_errors.size <= options.max_steps + 1
      and every i in 1..result.total_errors.size {
        result.total_errors[i] < result.total_errors[i - 1]
      }
  }

  // It says that it's within the tolerance just when every region is, and doesn't run out early.
  claim if succeeds {
    (result.ending == :within_tolerance)
      == every region in result.regions { region.error.abs() <= options.tolerance }
  }

  claim if succeeds and result.ending == :out_of_steps {
    result.total_errors.size == options.max_steps + 1
  }

  // No region is lost, and none that lacks a value gets through without being asked for.
  claim if succeeds {
    result.regions.size == regions.size and every i, region in regions {
      result.regions[i].name == region.name
        and if region.value is none { options.on_missing == :keep_area }
    }
  }

  // A missing value isn't taken for zero.
  claim if succeeds {
    every i, region in regions {
      if region.value is none {
        identical(result.regions[i].target_area, result.regions[i].original_area)
      }
    }
  }

  // Just the regions that have no value are named, whether the call carries on or not.
  claim if succeeds { result.missing == unvalued_names(regions) }
  claim if fails :missing_values(names) { names == unvalued_names(regions) }

  // The targets share out the original areas in proportion to the values.
  claim if succeeds {
    grid = Grid(frame)
    originals = joined(regions, frame, options).areas()
    targets = target_areas(regions, originals)
    is_in_proportion(regions, originals, targets) and every i, region in result.regions {
      identical(region.original_area, grid.area(originals[i]))
        and identical(region.target_area, grid.area(targets[i]))
    }
  }

  // The polygons show the final borders, and each area is what those enclose.
  claim if succeeds {
    (grid, finish) = (Grid(frame), final_borders(result.warp))
    every i, region in result.regions {
      shows(region.polygons, i, finish.rings, finish.points, grid)
        and finish.twice_areas()[i] == twice_enclosed(finish, i)
        and identical(region.area, grid.area(F64(finish.twice_areas()[i]) / 2.0))
    }
  }

  // Each error is that of those same areas, and so is the last total. The first is the given map's.
  claim if succeeds {
    (originals, areas) =
      (joined(regions, frame, options).areas(), final_borders(result.warp).areas())
    targets = target_areas(regions, originals)
    identical(result.total_errors.first(), total_error(originals, targets))
      and identical(result.total_errors.last(), total_error(areas, targets))
      and every i, region in result.regions {
        scale = if targets[i] > 0.0 { targets[i] } else { originals[i] }
        identical(region.error, (areas[i] - targets[i]) / scale)
      }
  }

  // Regions that shared a border still share exactly the same points along it.
  claim if succeeds {
    keeps_shared_borders(
      joined(regions, frame, options),
      stages_of(result.warp),
      final_borders(result.warp),
    )
  }

  // No borders cross. That's checked on every call.
  claim if succeeds { has_no_crossing(final_borders(result.warp)) }

  // Regions touch only if they did before, so no new neighbors appear.
  claim if succeeds {
    has_no_new_neighbors(joined(regions, frame, options), final_borders(result.warp))
  }

  // The borders moved only with the warp's triangles, none of which turned over.
  claim if succeeds {
    stages = stages_of(result.warp)
    leads_to(joined(regions, frame, options), stages, final_borders(result.warp))
      and every stage in stages { moves_safely(stage, Grid(frame).far_corner) }
  }

  // Nothing leaves the frame, and what was on one of its sides still is.
  claim if succeeds {
    (start, finish) = (joined(regions, frame, options), final_borders(result.warp))
    keeps_to_frame(start, stages_of(result.warp), finish, Grid(frame).far_corner)
  }

  // The warp carries just the points of the frame that was given, there or back.
  claim if succeeds {
    every point: Point {
      if result.warp.carry(point) returns moved { (moved is none) == not frame.has(point) }
    }
  }

  claim if succeeds {
    every point: Point {
      if result.warp.carry_back(point) returns moved { (moved is none) == not frame.has(point) }
    }
  }

  grid = Grid(frame)
  missing = check_values(regions, options.on_missing)
  borders = joined(regions, frame, options)

  originals = borders.areas()
  goals = Goals {
    targets: target_areas(regions, originals),
    originals,
    frame_area: F64(grid.far_corner.x) * F64(grid.far_corner.y),
    tolerance: options.tolerance,
  }

  limits = solver.Limits {
    far_corner: grid.far_corner,
    longest_edge: grid.longer_side() / F64(options.detail),
    max_steps: options.max_steps,
  }

  spec start = borders
  (progress, ending) = solve(borders, goals, limits)
  if not progress.borders.is_right_way_round() { panic("no step turns a ring inside out") }
  if not is_free_of_crossings(progress.borders) { panic("no step makes borders cross") }
  proof no_new_neighbors_appear(start, progress.timeline.stages, progress.borders)
  proof the_frame_is_kept(start, progress.timeline.stages, progress.borders, grid.far_corner)
  proof shared_borders_are_kept(start, progress.timeline.stages, progress.borders)

  areas = progress.borders.areas()
  polygons = progress.borders.polygons(grid)
  resized = List.filled_by(regions.size, i => ResizedRegion {
    name: regions[i].name,
    polygons: polygons[i],
    area: grid.area(areas[i]),
    original_area: grid.area(goals.originals[i]),
    target_area: grid.area(goals.targets[i]),
    error: goals.error(i, areas[i]),
  })

  Cartogram {
    regions: resized,
    missing,
    ending,
    total_errors: progress.errors,
    warp: warp.through(frame, grid, progress.timeline, progress.borders),
  }
}

// Returns the map that the work starts from, which is the caller's, snapped to the grid and joined.
fn joined(regions: [Region], frame: Frame, options: Options) -> Borders fails Problem {
  grid = Grid(frame)
  join(regions, frame, grid, options.snap * grid.longer_side())
}
