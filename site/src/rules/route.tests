import ./helpers { bar_and_box, in_the_box, way_out_of_the_box }
import ./pair { most_step_turn }
import ./vector { Vector }

fn boxed_in() -> Route {
  Route.starting_at(bar_and_box, in_the_box, skin) else panic("the bar fits in the box")
}

test "a route can't start with the antlers overlapping" {
  expect Route.starting_at(bar_and_box, Pose { x: 500, y: 0, turn: 0 }, skin) is none
  expect Route.through(bar_and_box, [], skin) is none
}

test "one long step can't go through a wall" {
  var route = boxed_in()
  expect not route.step_to(Pose { x: 0, y: 5000, turn: 0 })
  expect route.step_to(Pose { x: 0, y: 900, turn: 0 })
  expect route.poses == [in_the_box, Pose { x: 0, y: 900, turn: 0 }]
}

test "a large turn has to be taken in small steps" {
  var route = boxed_in()
  expect not route.step_to(Pose { x: 0, y: 0, turn: 201 })
  expect route.step_to(Pose { x: 0, y: 0, turn: -200 })
}

test "the way out of the box has the room that the slot leaves, and no more" {
  expect Route.through(bar_and_box, way_out_of_the_box(), 230) is not none
  expect Route.through(bar_and_box, way_out_of_the_box(), 241) is none
}

test "the bar is free only once all of it is out of the slot" {
  expect not bar_and_box.is_free(in_the_box)
  expect not bar_and_box.is_free(Pose { x: 0, y: -1750, turn: 9000 })
  expect bar_and_box.is_free(Pose { x: 0, y: -1770, turn: 9000 })
}

test "twisting there and back counts both ways" {
  var route = boxed_in()
  for turn in [200, 400, 200, 0, -100] { expect route.step_to(Pose { x: 0, y: 0, turn }) }
  expect degrees_twisted(route.poses) == 9
}

test "a pose along a route goes by distance, and not by the number of steps" {
  var route = boxed_in()
  for y in [10, 20, 800] { expect route.step_to(Pose { x: 0, y, turn: 0 }) }
  expect [0.0, 0.25, 1.0].map(share => route.pose_along(share).y) == [0, 200, 800]
}

// The proof is about straight steps between rounded places. This covers the difference, for a point
// that's further from the center than any antler reaches.
test "a turning point strays from its straight step by less than the skin" (
  angle: u16,
  moment: u8,
) {
  from = Pose { x: 17, y: -5, turn: angle }
  to = Pose { x: 90, y: 40, turn: from.turn + most_step_turn }
  share = F64(moment) / 255.0
  point = Vector { x: 9000.0, y: 9000.0 }
  limb = helpers.rod((9000, 9000), (0, 0))

  center = from.center() + (to.center() - from.center()) * share
  on_arc = center + point.turned(Vector.toward(from.radians() + share * F64(2).to_radians()))
  on_line = from.place(limb).base.center() * (1.0 - share) + to.place(limb).base.center() * share
  expect (on_arc - on_line).length() < F64(skin) - 1.0
}
