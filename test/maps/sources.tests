// Lets a test take the kind of its random map as a parameter.

import cartogram { Frame, Region }
import ../helpers/sketch { page }
import ./atlases { atlas, atlas_frame }
import ./quilts { quilt, quilt_frame }
import ./shards { shards }

// A quilt fills its frame, and its corners are on a lattice, so that many distances tie. The others
// have a sea round them.
pub type Source = shards | atlas | quilt

// Shards are all worth the same, so they're only for trying how a map is joined.
pub type ValuedSource = Source where it != :shards

pub fn Source.draw(self, seed: Int) -> (List<Region>, Frame) {
  match self {
    :shards => (shards(seed, 12, 0.04), page)
    :atlas => (atlas(seed).regions, atlas_frame)
    :quilt => (quilt(seed), quilt_frame)
  }
}
