// How good an escape was. Lengths are the whole millimeters that the player sees.

pub type Stars = Int where 1 <= it <= 3

pub data Score { stars: Stars, travel: Int }

pub fn Score.of(travel: Int, par: Int, is_hinted: Bool) -> Score {
  claim result.travel == travel and (result.stars == 1) == is_hinted
  claim (result.stars == 3) == (not is_hinted and 2 * travel <= 3 * par)

  Score {
    travel,
    stars: if is_hinted { 1 } else if travel <= three_star_limit(par) { 3 } else { 2 },
  }
}

// The most travel that earns three stars, which is one and a half times par.
pub fn three_star_limit(par: Int) -> Int {
  claim 2 * result <= 3 * par < 2 * (result + 1)

  par + par.floor_div(2)
}

// A solved season has its best's stars, or one if it has no best.
pub fn stars_for_solved(best: Score?) -> Int { best?.stars else 1 }

// A tie doesn't count, so the earlier escape stays the best.
pub fn Score.beats(self, other: Score) -> Bool {
  @stars > other.stars or (@stars == other.stars and @travel < other.travel)
}

test "an escape earns three stars up to one and a half times par, and one with a hint" {
  expect [900, 862, 861, 500].map(travel => Score.of(travel, 574, false).stars) == [2, 2, 3, 3]
  expect [803, 802].map(travel => Score.of(travel, 535, false).stars) == [2, 3]
  expect [900, 500].map(travel => Score.of(travel, 574, true).stars) == [1, 1]
}
