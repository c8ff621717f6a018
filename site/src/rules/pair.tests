import ./helpers { full_grown_draft }

test "a look at a few limbs never calls free antlers locked, and settles most of an escape" {
  draft = full_grown_draft()
  pair = draft.pair()
  expect draft.escape.count(pose => pair.is_plainly_locked(pose)) > draft.escape.size * 2 / 3

  var free = 0
  for pose in draft.escape[100..] {
    for x in -600..=0 by 50 {
      shifted = Pose { ..pose, x: pose.x + x }
      expect pair.is_free(shifted) == pair.is_line_found(shifted)
      if pair.is_free(shifted) { free += 1 }
    }
  }

  expect free > 20
}
