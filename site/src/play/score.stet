// How good an escape was. Lengths are the whole millimeters that the player sees.

pub type Stars = Int where 1 <= it <= 3

pub data Score { stars: Stars, travel: Int }

pub fn Score.of(travel: Int, par: Int, is_hinted: Bool) -> Score {
  claim result.travel == travel and (result.stars == 1) == is_hinted
  claim (result.stars == 3) == (not is_hinted and 2 * travel <= 3 * par)

  Score {
    travel,
    stars: if is_hinted { 1 } else if travel <= par + par.floor_div(2) { 3 } else { 2 },
  }
}

// A tie doesn't count, so the earlier escape stays the best.
pub fn Score.beats(self, other: Score) -> Bool {
  @stars > other.stars or (@stars == other.stars and @travel < other.travel)
}

test "an escape earns three stars up to one and a half times par, and one with a hint" {
  expect [900, 862, 861, 500].map(travel => Score.of(travel, 574, false).stars) == [2, 2, 3, 3]
  expect [803, 802].map(travel => Score.of(travel, 535, false).stars) == [2, 3]
  expect [900, 500].map(travel => Score.of(travel, 574, true).stars) == [1, 1]
}
