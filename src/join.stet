// Makes one map of the caller's regions. This happens once, before the first round, and its parts
// are in join/: the rings are snapped together, and what that leaves is mended or refused.

import ./borders { Borders, Ring }
import ./grid { Grid, max_rounding }
import ./join/mend { mend }
import ./join/snap { snap }
import ./join/survey { Survey }
import ./shapes { Frame, Problem, Region }
import ./terms/frame { is_in_frame }

// Joins the regions wherever they're within `reach` of each other, which is measured in cells.
// Borders that only rounding parts are joined however small that is.
pub fn join(regions: [Region], frame: Frame, grid: Grid, reach: F64) -> Borders fails Problem {
  claim if succeeds { is_in_frame(result.points, grid.far_corner) }
  claim succeeds
    or fails :outside_frame(_, _)
    or fails :tangled(_, _)
    or fails :overlap(_, _, _)
    or fails :no_area(_)

  given = as_given(regions, frame, grid)
  survey = Survey(given, max(reach, max_rounding))
  var (borders, sources) = snap(given, grid.far_corner, survey.reach)
  mend(edit borders, sources, survey, grid.far_corner) catch clash {
    near = grid.point(clash.near)
    first = regions[min(clash.one, clash.other)].name
    if clash.one == clash.other { fail :tangled(first, near) }
    fail :overlap(first, regions[max(clash.one, clash.other)].name, near)
  }

  for index, area in borders.areas() {
    if area <= 0.0 { fail :no_area(regions[index].name) }
  }

  borders
}

// Returns the regions' rings on the grid, each with points of its own.
fn as_given(regions: [Region], frame: Frame, grid: Grid) -> Borders fails Problem {
  claim if succeeds {
    is_in_frame(result.points, grid.far_corner)
  } else {
    fails :outside_frame(_, _)
  }

  var borders = Borders { points: [], rings: [], region_count: regions.size }
  for index, region in regions {
    for polygon in region.polygons {
      for position, points in polygon.rings() {
        var ring = Ring { region: index, corners: [], is_hole: position > 0 }
        for point in points {
          if not frame.has(point) { fail :outside_frame(region.name, point) }
          ring.corners.push(borders.points.size)
          borders.points.push(grid.nearest(point))
        }

        ring.is_region_on_left = (ring.twice_signed_area(borders.points) > 0) != ring.is_hole
        borders.rings.push(ring)
      }
    }
  }

  borders
}
