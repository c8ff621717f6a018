// What beginning again would erase.
import ./saved { Saved }
import ./score { Score, stars_for_solved }

// `bests` has a score for each solved season, which is none if that has no best.
pub data Stake { saved: Saved, bests: List<Score?> }

pub fn Stake.stars(self) -> Int { @bests.sum(stars_for_solved) }

// Whether agreeing to lose this is agreeing to lose all that there is now.
pub fn Stake.covers(self, now: Stake) -> Bool {
  claim if now == self { result }

  // There's no season, success or star that wasn't counted.
  claim if result { now.saved == @saved and now.bests.size == @bests.size }
  claim if result {
    every i, best in now.bests { stars_for_solved(best) <= stars_for_solved(@bests[i]) }
  }

  if now.saved != @saved or now.bests.size != @bests.size { return false }
  for i, best in now.bests {
    score = best else continue
    if score.beats(@bests[i] else return false) { return false }
  }

  true
}
