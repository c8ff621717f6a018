import ../rules/helpers { bar_and_box, in_the_box, rod }

test "the bar slides out of the box only once it's upright" {
  expect not can_slide_free(bar_and_box, in_the_box)
  expect can_slide_free(bar_and_box, Pose { x: 400, y: 100, turn: 9000 })
}

test "a twist swings a bar out from under a roof, but not out of the box" {
  expect can_twist_free(
    Pair {
      ..bar_and_box,
      fixed: [rod((-600, -600), (1000, -600)), rod((1000, -600), (1000, 600))],
    },
    in_the_box,
  )
  expect not can_twist_free(bar_and_box, in_the_box)
}

// The peg is in a cup that's open on one side, and so deep that it takes 25 seconds to slide out
// of.
test "a held key finds the one way out, whichever way that is and however long it takes" {
  turns = each(0, 1, 2, 3)
  (depth, is_freed) = each((20_000, true), (40_000, false))
  facing = Pose { x: 0, y: 0, turn: turns * 9000 }
  cup = [
    rod((-200, -200), (-200, 200)),
    rod((-200, -200), (depth, -200)),
    rod((-200, 200), (depth, 200)),
  ]
  pair = Pair { fixed: cup.map(limb => facing.place(limb)), loose: [rod((0, 0), (0, 10))] }
  expect can_one_key_free(pair, in_the_box) == is_freed
}
