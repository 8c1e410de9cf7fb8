// The record that the solver leaves of how the whole frame moved.

import ./borders { Ring }
import ./grid { GridPoint }
import ./leg { Landmark, Leg, landmarks }
import ./mesh { Mesh }
import ./step { is_unfolded }
import ./terms/rounds { Round }
import ./zones { Zoning, zones_of }

// The first stage's borders were rounded to the grid as they were laid and split, so they may be
// this many cells from the caller's own.
const ground_blur = 4.0

// One round of steps, which took the mesh's points to `moved`, and each triangle evenly with them.
pub type Stage {
  pub readonly mesh: Mesh,
  pub readonly moved: List<GridPoint>,
  landmarks: List<Landmark>,
  moved_landmarks: List<Landmark>,
  pub readonly round: ProofOnly<Round>,
}
  claim is_unfolded(@mesh, @moved)

pub fn Stage.new(take mesh: Mesh, take moved: List<GridPoint>, round: ProofOnly<Round>) -> Stage {
  proved require is_unfolded(mesh, moved)

  (before, after) = (landmarks(mesh, mesh.points), landmarks(mesh, moved))
  Stage { mesh, moved, landmarks: before, moved_landmarks: after, round }
}

pub fn Stage.forward(self) -> Leg {
  Leg { mesh: @mesh, before: @mesh.points, after: @moved, landmarks: @landmarks }
}

pub fn Stage.backward(self) -> Leg {
  Leg { mesh: @mesh, before: @moved, after: @mesh.points, landmarks: @moved_landmarks }
}

// The stages so far, and the zones of the ground that the first one starts on.
pub type Timeline { pub readonly stages: List<Stage>, pub readonly ground: Zoning }

pub fn Timeline.new() -> Timeline { Timeline { stages: [], ground: Zoning {} } }

// `rings` are the borders as the stage's mesh has them.
pub fn Timeline.add(edit self, take stage: Stage, rings: [Ring]) {
  claim identical(@stages, old @stages + [stage])

  if @stages.is_empty() {
    @ground = Zoning { zones: zones_of(stage.mesh, rings), blur: ground_blur }
  }

  @stages.push(stage)
}

// Returns the zones that the last stage ends on. The caller gets just these borders, with no blur.
pub fn Timeline.cartogram(self, rings: [Ring]) -> Zoning {
  last = @stages.last() else return Zoning {}
  Zoning { zones: zones_of(last.mesh, rings) }
}
