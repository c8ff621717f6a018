import ./helpers { full_grown_draft }

test "a step is allowed just when each limb stays clear of each other one" {
  draft = full_grown_draft()
  pair = draft.pair()
  var allowed = 0, refused = 0
  for i in 0..draft.escape.size by 5 {
    from = draft.escape[i]
    to = Pose { x: from.x + 70 * (i % 3 - 1), y: from.y + 40 * (i % 4 - 2), turn: from.turn + 50 }
    is_clear = pair.loose.all(loose => {
      pair.fixed.all(fixed => stays_clear(fixed, from.place(loose), to.place(loose), skin))
    })

    expect pair.allows(from, to, skin) == is_clear
    if is_clear { allowed += 1 } else { refused += 1 }
  }

  expect allowed > 3 and refused > 3
}

test "a look at a few limbs never calls free antlers locked, and settles most of an escape" {
  draft = full_grown_draft()
  pair = draft.pair()
  expect draft.escape.count(pose => pair.is_plainly_locked(pose)) > draft.escape.size * 2 / 3

  var free = 0
  for pose in draft.escape[100..] {
    for x in -600..=0 by 50 {
      shifted = Pose { ..pose, x: pose.x + x }
      expect pair.is_free(shifted) == pair.is_line_found(shifted)
      if pair.is_free(shifted) { free += 1 }
    }
  }

  expect free > 20
}
