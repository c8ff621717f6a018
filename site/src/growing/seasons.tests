import ../rules/helpers { measured_room }
import ../rules/tangle { Tangle }

// Measures the escape the slow way, with none of the code that found it or checked it.
fn expect_comfortable(tangle: Tangle) {
  poses = tangle.escape.poses
  for i in 1..poses.size by 6 {
    expect measured_room(tangle.escape.pair, poses[i - 1].toward(poses[i], 0.5), 4) >= 38.0
  }
}

test "each season grows a harder tangle that can be escaped in comfort" {
  set_time_limit(4m)
  seed = each(1, 2)
  var tangle = Tangle.of(first_season(seed)) else panic("the first season isn't fit to offer")
  expect not shortcuts.can_slide_free(tangle.escape.pair, tangle.escape.start())
  for season in 2..=4 {
    expect_comfortable(tangle)
    draft = next_season(tangle.draft, seed * season) else panic("young antlers stopped growing")
    tangle = tangle.followed_by(draft) else panic("the season doesn't follow from the last")
    expect tangle.draft.season == season
  }

  expect_comfortable(tangle)
}
