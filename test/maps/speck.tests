// A map whose one tiny region has to grow a millionfold.

import cartogram { Region }
import ../helpers/sketch { region }

pub fn speck_in_land() -> List<Region> {
  speck = "4,4 4.003,4 4.003,4.003 4,4.003"
  [region("land", "2,2 8,2 8,8 2,8 / {speck}"), region("speck", speck)]
}
