import ../rules/helpers { measured_gap, measured_room }
import ../rules/limb { Limb }
import ../rules/tangle { Tangle }

// Measures the escape the slow way, with none of the code that found it or checked it.
fn expect_comfortable(tangle: Tangle) {
  poses = tangle.escape.poses
  for i in 1..poses.size by 6 {
    expect measured_room(tangle.escape.pair, poses[i - 1].toward(poses[i], 0.5), 4) >= 38.0
  }
}

test "each season grows a harder tangle that can be escaped in comfort" {
  set_time_limit(4m)
  seed = each(1, 2)
  var tangle = Tangle.of(first_season(seed)) else panic("the first season isn't fit to offer")
  expect not shortcuts.can_slide_free(tangle.escape.pair, tangle.escape.start())
  for season in 2..=4 {
    expect_comfortable(tangle)
    draft = next_season(tangle.draft, seed * season) else panic("young antlers stopped growing")
    tangle = tangle.followed_by(draft) else panic("the season doesn't follow from the last")
    expect tangle.draft.season == season
  }

  expect_comfortable(tangle)
}

// Measures the slow way that the new antlers overlap somewhere along last season's escape.
fn expect_blocked(last: Draft, next: Draft) {
  pair = next.pair()
  expect last.escape.any(
    pose => measured_room(pair, pose, 4) < 40.0 and measured_room(pair, pose, 64) < 0.0
  )
}

test "each season's tines block the escape of the season before" {
  set_time_limit(10m)
  var last = first_season(112)
  for seed in 11_201..=11_205 {
    next = next_season(last, seed) else panic("young antlers stopped growing")
    expect_blocked(last, next)
    last = next
  }
}

// The new tines are marked with their season, and each grows out of the antler that it's on.
fn expect_grown(before: Antler, after: Antler, season: Int) {
  expect after.tines.size > before.tines.size and after.tines[..before.tines.size] == before.tines
  for i in before.tines.size..after.tines.size {
    tine = after.tines[i]
    root = Limb { base: tine.root(), tip: tine.root() }
    expect tine.season == season
    expect after.tines[..i].any(
      older => older.limbs.any(limb => measured_gap(limb, root, 20) < 0.0)
    )
  }
}

// This seed lives 10 seasons, which is about the usual.
test "a pair keeps the rules in every season of its life, until it's full grown" {
  set_time_limit(10m)
  seed = 9
  var tangle = Tangle.of(first_season(seed)) else panic("the first season isn't fit to offer")
  while next_season(tangle.draft, seed * 100 + tangle.draft.season) is some(draft) {
    expect_grown(tangle.draft.loose, draft.loose, draft.season)
    expect_grown(tangle.draft.fixed, draft.fixed, draft.season)
    expect_blocked(tangle.draft, draft)

    // The search charts a tine at a time, so this charts them all afresh.
    expect with_own_escape(Draft { ..draft, easing: 0, escape: [] }) == draft
    expect draft.easing >= tangle.draft.easing + 6

    tangle = tangle.followed_by(draft) else panic("the season doesn't follow from the last")
    expect tangle.escape.start() == at_rest
    expect_comfortable(tangle)
    expect not shortcuts.can_slide_free(tangle.escape.pair, at_rest)
  }

  expect tangle.draft.season >= 10
}
