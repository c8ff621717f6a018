// What the browser keeps for a reload. Every tab shares it, and any of them may be out of date.
import json { Json }
import ../rules/pose { Pose }
import ../rules/tangle { Draft }

pub data Saved { draft: Draft? = none, is_solved: Bool = false }
pub Saved is Json

pub fn Saved.season(self) -> Int { @draft?.season else 0 }

// The seasons up to this one have been solved.
pub fn Saved.last_solved(self) -> Int {
  draft = @draft else return 0
  if @is_solved { draft.season } else { max(draft.season, 1) - 1 }
}

// Whether a draft has the antlers of one of the solved seasons, so that an escape from it belongs
// in the book.
pub fn Saved.has_solved(self, draft: Draft) -> Bool {
  @draft is some(newest) and draft.season <= @last_solved() and draft.is_season_of(newest)
}

// Whether it has the same antlers in each season that an earlier save has solved.
fn Saved.has_seasons_of(self, earlier: Saved) -> Bool {
  season = earlier.last_solved()
  before = earlier.draft else return true
  season == 0 or (@draft is some(draft) and draft.shares_tines(before, season))
}

fn Saved.is_ahead_of(self, other: Saved) -> Bool {
  (@season(), @is_solved) > (other.season(), other.is_solved)
}

// Keeps whichever is further on, unless that would take away the antlers of a solved season, and
// its best with them. `given_up` is what was saved when the player last agreed to begin again.
pub fn Saved.update(edit self, newer: Saved, given_up: Saved) {
  // No season or success is lost, unless the player gave it up.
  claim if old self != given_up {
    @season() > old @season() or (@season() == old @season() and (@is_solved or not old @is_solved))
  }

  claim if old self != given_up and old @last_solved() > 0 {
    @draft is some(now)
      and old @draft is some(before)
      and now.shares_tines(before, old @last_solved())
  }

  // A fresh start is kept, and so are a later season and a success of the same stags.
  claim if old self == given_up { self == newer }
  spec is_same_stags = newer.has_seasons_of(old self)
  claim if is_same_stags and newer.season() > old @season() { self == newer }
  claim if is_same_stags and newer.season() == old @season() and newer.is_solved { self == newer }
  claim self == newer or self == old self

  if self == given_up or (not @is_ahead_of(newer) and newer.has_seasons_of(self)) { self = newer }
}

// The poses of each try at a draft. They're kept apart from the season, since they may be long, and
// nothing that goes wrong with them should cost that.
pub data Tries {
  draft: Draft,
  abandoned: List<List<Pose>>,
  trail: List<Pose>,
  is_hinted: Bool = false,
}

pub Tries is Json { is_saved = true }
