import ../rules/helpers { bar_and_box, in_the_box, rod }

test "the bar slides out of the box only once it's upright" {
  expect not can_slide_free(bar_and_box, in_the_box)
  expect can_slide_free(bar_and_box, Pose { x: 400, y: 100, turn: 9000 })
}

test "a twist swings a bar out from under a roof, but not out of the box" {
  expect can_twist_free(
    Pair {
      ..bar_and_box,
      fixed: [rod((-600, -600), (1000, -600)), rod((1000, -600), (1000, 600))],
    },
    in_the_box,
  )
  expect not can_twist_free(bar_and_box, in_the_box)
}
