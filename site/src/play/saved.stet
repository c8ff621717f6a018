// What the browser keeps between visits. Every tab shares it, and any of them may be out of date.
import json { Json }
import ../rules/pose { Pose }
import ../rules/tangle { Draft }

pub data Saved { draft: Draft? = none, is_solved: Bool = false }
pub Saved is Json

pub fn Saved.season(self) -> Int { @draft?.season else 0 }

fn Saved.is_ahead_of(self, other: Saved) -> Bool {
  (@season(), @is_solved) > (other.season(), other.is_solved)
}

// Keeps whichever is further on. `given_up` is what was saved when the player last agreed to begin
// again.
pub fn Saved.update(edit self, newer: Saved, given_up: Saved) {
  // No season or success is lost, unless the player gave it up.
  claim if old self != given_up {
    @season() > old @season() or (@season() == old @season() and (@is_solved or not old @is_solved))
  }

  // A later season, a success and a fresh start are all kept.
  claim if newer.season() > old @season() or old self == given_up { self == newer }
  claim if newer.season() == old @season() and newer.is_solved { self == newer }
  claim self == newer or self == old self

  if self == given_up or not @is_ahead_of(newer) { self = newer }
}

// The poses of each try at a draft. They're kept apart from the season, since they may be long, and
// nothing that goes wrong with them should cost that.
pub data Tries {
  draft: Draft,
  abandoned: List<List<Pose>>,
  trail: List<Pose>,
  is_hinted: Bool = false,
}
pub Tries is Json { is_saved = true }
