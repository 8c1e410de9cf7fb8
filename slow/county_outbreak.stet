// Gives one of the 3,025 wiggly counties all the value. Run it with `stet build`, to optimize it.

import cartogram { Region }
import /test/maps/counties { counties_across, county }
import /test/outbreak { is_resized_briskly }

fn main() -> u8 {
  regions = List.filled_by(counties_across * counties_across, i => {
    (column, row) = (i % counties_across, i / counties_across)
    value = if (column, row) == (18, 27) { 1.0 } else { 0.0 }
    Region { name: "county {i}", polygons: [county(column, row)], value }
  })

  if is_resized_briskly(regions, -8.0, F64(counties_across) + 8.0) { 0 } else { 1 }
}
