import ../rules/helpers { bar_and_box, in_the_box }

test "the bar slides out of the box only once it's upright" {
  expect not can_slide_free(bar_and_box, in_the_box)
  expect can_slide_free(bar_and_box, Pose { x: 400, y: 100, turn: 9000 })
}
