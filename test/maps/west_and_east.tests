// The small map that most examples use: two squares side by side, in the middle of the page.

import cartogram { Cartogram, Region }
import ../helpers/sketch { page, region }

pub const west_square = "3,4 5,4 5,6 3,6"
pub const east_square = "5,4 7,4 7,6 5,6"

pub fn pair(west: F64?, east: F64?) -> List<Region> {
  [region("West", west_square, west), region("East", east_square, east)]
}

pub fn resized_pair(west: F64 = 300.0, east: F64 = 100.0) -> Cartogram {
  cartogram.resize(pair(west, east), page)
}
