// Pins what happens to odd but allowed shapes, and the words in which problems are shown.

import cartogram { Options, Region }
import ./helpers/carry { carry }
import ./helpers/plain { distance, holds, signed_area }
import ./helpers/sketch { at, hair, page, polygon, region }
import ./maps/west_and_east { east_square, pair, resized_pair, west_square }

// That's a distance of 0.01.
const raised_snap = Options { snap: 0.001 }

fn reshaped_pair(west: Str, east: Str) -> List<Region> {
  [region("West", west, 300.0), region("East", east, 100.0)]
}

// Returns the words in which a map is refused.
fn refusal(regions: [Region], options: Options = Options {}) -> Text {
  _ = cartogram.resize(regions, page, options) catch problem { return "{problem}" }
  panic("it was accepted")
}

const islet = "1,1 1.004,1 1.004,1.004 1,1.004"

test "an island that's smaller than `snap` comes back as a point" {
  map = cartogram.resize(reshaped_pair("{west_square} + {islet}", east_square), page, raised_snap)
  expect map.ending == :within_tolerance and map.regions[0].original_area == 4.0

  [_, island] = map.regions[0].polygons else panic("West has two polygons")
  expect not island.outline.is_empty()
  expect island.outline.all(point => point == carry(map, at(1.0, 1.0)))
}

test "a region that's smaller than `snap` is refused" {
  regions = pair(300.0, 100.0) + [region("Isle", islet, 1.0)]
  expect refusal(regions, raised_snap) == "Isle has no area to resize"
}

test "a hole that's listed under the wrong polygon comes back there" {
  west = "{west_square} + 1,1 2,1 2,2 1,2 / 3.5,4.5 4.5,4.5 4.5,5.5 3.5,5.5"
  map = cartogram.resize(reshaped_pair(west, east_square), page)
  expect map.ending == :within_tolerance
  expect map.regions[0].original_area == 4.0 and map.regions[0].target_area == 6.0
  expect map.regions[0].polygons.map(it => it.holes.size) == [0, 1]
}

test "a lake that's given as a region with no value keeps its area" {
  regions = [
    region("Land", "2,2 6,2 6,8 2,8 / {west_square}", 1.0),
    region("City", "6,2 8,2 8,8 6,8", 9.0),
    region("Lake", west_square, none),
  ]

  map = cartogram.resize(regions, page, Options { on_missing: :keep_area })
  expect map.ending == :within_tolerance and map.missing == ["Lake"]
  for i, target in [3.2, 28.8, 4.0] { expect (map.regions[i].target_area - target).abs() <= 1e-9 }
  expect (signed_area(map.regions[0].polygons[0].holes[0]).abs() - 4.0).abs() <= 0.04
}

test "on the way back, a point lands in the snapped region" {
  regions = reshaped_pair(west_square, "5.005,4 7,4 7,6 5.005,6")
  map = cartogram.resize(regions, page, raised_snap)
  expect map.regions.map(it => it.original_area) == [4.0, 4.0]

  town = at(5.002, 5.0)
  expect holds(map.regions[1].polygons, carry(map, town))
  home = carry(map, carry(map, town), :back)
  expect distance(home, town) <= hair

  snapped = cartogram.resize(regions, page, Options { ..raised_snap, max_steps: 0 })
  expect holds(snapped.regions[1].polygons, home) and not holds(regions[1].polygons, home)
}

test "a needle is refused, unless it cuts across the border at a corner" {
  needle = "3,4 4,4 4,5 6,5 4,5.001 4,6 3,6"
  expect refusal(reshaped_pair(needle, east_square), raised_snap)
    == "West and East overlap, near 5, 5"

  map = cartogram.resize(reshaped_pair(needle, "{east_square} 5,5"), page, raised_snap)
  expect map.ending == :within_tolerance and map.regions.map(it => it.original_area) == [2.0, 4.0]
}

test "a carried figure eight has no area, and a hole may outweigh its outline" {
  map = resized_pair(100.0)
  expect map.total_errors.size == 1

  (text, area) = each(("1,1 3,3 3,1 1,3", 0.0), ("1,1 2,1 2,2 1,2 / 7,7 9,7 9,9 7,9", -3.0))
  carried = map.warp.carry_polygon(polygon(text))
  expect carried.area == area and not carried.has_turned_ring
}

test "problems are shown in plain words" {
  expect refusal(pair(none, none)) == "these regions have no value: West, East"
  expect refusal(reshaped_pair(west_square, "5,4 10.000000000000002,4 10.000000000000002,6 5,6"))
    == "East has a point outside the frame, at 10.000000000000002, 4"
  expect refusal([region("West", "3,4 5,6 5,4 3,6", 300.0)])
    == "West crosses itself or has a misplaced ring, near 4, 5"
  expect resized_pair().warp.carry_polygon(polygon("9,4 11,5 9,6")) fails problem
    and "{problem}" == "the polygon has a point outside the frame, at 11, 5"
}
