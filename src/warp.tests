import cartogram
import /test/helpers/sketch { page, region }

// Rounding can do this to an edge where the ground is squeezed to almost nothing.
test "an edge whose ends landed on one point isn't lightened to nothing" {
  regions = [region("West", "3,4 5,4 5,6 3,6", 3.0), region("East", "5,4 7,4 7,6 5,6")]
  warp = cartogram.resize(regions, page).warp
  path: List<GridPoint> = [9, 14, 9].map(x => GridPoint { x, y: 9 })
  expect warp.lighten(path, each(:there, :back), 1.0) == path
}
