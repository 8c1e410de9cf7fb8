import /test/maps/west_and_east { resized_pair }
import ./warp { route_of }

// Rounding can do this to an edge where the ground is squeezed to almost nothing.
test "an edge whose ends landed on one point isn't lightened to nothing" {
  warp = resized_pair(3.0, 1.0).warp
  path: List<GridPoint> = [9, 14, 9].map(x => GridPoint { x, y: 9 })
  expect route_of(warp, each(Way.all)).lighten(path, 1.0) == path
}
