import json { Json }
import ./sea { SeaNumber }

// The most young that have been raised in each sea.
pub data Scores { by_sea: Map<Int, Int> = Map() }
pub Scores is Json

pub fn Scores.record(edit self, sea: SeaNumber, young: Int) {
  claim @by_sea.get(sea) == max((old @by_sea).get(sea) else 0, young)

  // No best score is ever lost or lowered, and no other sea's is touched.
  claim every number, best in old @by_sea { @by_sea.get(number) is some(kept) and kept >= best }
  claim every other: Int {
    other == sea or @by_sea.get(other) == (old @by_sea).get(other)
  }

  @by_sea[sea] = max(@by_sea.get(sea) else 0, young)
}
