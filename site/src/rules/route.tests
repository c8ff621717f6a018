import math
import ./helpers { bar_and_box, in_the_box, way_out_of_the_box }
import ./limb { Length }
import ./pair { most_reach, most_step_turn }
import ./pose { Turn }
import ./vector { Vector }

fn boxed_in() -> Route {
  Route.starting_at(bar_and_box, in_the_box, skin) else panic("the bar fits in the box")
}

test "a route can't start with the antlers overlapping" {
  expect Route.starting_at(bar_and_box, Pose { x: 500, y: 0, turn: 0 }, skin) is none
  expect Route.through(bar_and_box, [], skin) is none
}

test "one long step can't go through a wall" {
  var route = boxed_in()
  expect not route.step_to(Pose { x: 0, y: 5000, turn: 0 })
  expect route.step_to(Pose { x: 0, y: 900, turn: 0 })
  expect route.poses == [in_the_box, Pose { x: 0, y: 900, turn: 0 }]
}

test "each wall of the box stops the bar at just the gap that's asked for" {
  (x, y) = each((200, 0), (-200, 0), (0, 900), (0, -900))
  expect bar_and_box.allows(in_the_box, Pose { x, y, turn: 0 }, 40)
  expect not bar_and_box.allows(in_the_box, Pose { x, y, turn: 0 }, 41)
}

test "a route can be retraced, a few steps at a time" {
  out = way_out_of_the_box()
  var route = Route.through(bar_and_box, out, skin) else panic("the way out is clear")
  var back = route.back_to(60)
  expect back.poses.map(pose => pose.y) == [-2000, -1900, -1800, -1700, -1600, -1500]
  route.take_steps(edit back, 2)
  expect route.poses == out + [out[64], out[63]] and back.poses == out[60..64].reversed()
}

test "a large turn has to be taken in small steps" {
  var route = boxed_in()
  expect not route.step_to(Pose { x: 0, y: 0, turn: 201 })
  expect route.step_to(Pose { x: 0, y: 0, turn: -200 })
}

test "the way out of the box has the room that the slot leaves, and no more" {
  expect Route.through(bar_and_box, way_out_of_the_box(), 230) is not none
  expect Route.through(bar_and_box, way_out_of_the_box(), 241) is none
}

test "the bar is free only once all of it is out of the slot" {
  expect not bar_and_box.is_free(in_the_box)
  expect not bar_and_box.is_free(Pose { x: 0, y: -1750, turn: 9000 })
  expect bar_and_box.is_free(Pose { x: 0, y: -1770, turn: 9000 })
}

test "twisting there and back counts both ways" {
  var route = boxed_in()
  for turn in [200, 400, 200, 0, -100] { expect route.step_to(Pose { x: 0, y: 0, turn }) }
  expect degrees_twisted(route.poses) == 9
}

test "a pose along a route goes by distance, and not by the number of steps" {
  var route = boxed_in()
  for y in [10, 20, 800] { expect route.step_to(Pose { x: 0, y, turn: 0 }) }
  expect [0.0, 0.25, 1.0].map(share => route.pose_along(share).y) == [0, 200, 800]
}

test "a share that's out of range, or a step of no length, can't lead off the route" {
  var route = boxed_in()
  for y in [0, 400, 400, 800] { expect route.step_to(Pose { x: 0, y, turn: 0 }) }
  expect [-5.0, 0.0, 0.5, 0.75, 7.0].map(share => route.pose_along(share).y)
    == [0, 0, 400, 600, 800]
  expect boxed_in().pose_along(0.5) == in_the_box
}

// The proof is about straight steps between rounded places. This covers the difference, for a point
// that's further from the center than any antler reaches.
test "a turning point strays from its straight step by less than the skin" (
  angle: u16,
  moment: u8,
) {
  from = Pose { x: 17, y: -5, turn: angle }
  to = Pose { x: 90, y: 40, turn: from.turn + most_step_turn }
  share = F64(moment) / 255.0
  point = Vector { x: 9000.0, y: 9000.0 }
  limb = helpers.rod((9000, 9000), (0, 0))

  center = from.center() + (to.center() - from.center()) * share
  on_arc = center + point.turned(Vector.toward(from.radians() + share * F64(2).to_radians()))
  on_line = from.place(limb).base.center() * (1.0 - share) + to.place(limb).base.center() * share
  expect (on_arc - on_line).length() < F64(skin) - 1.0
}

// Where an SVG transform puts a point, worked out with none of the page's code.
fn transformed(pose: Pose, x: Length, y: Length) -> Vector {
  angle = F64(pose.turn) * math.pi / 18_000.0
  Vector {
    x: F64(pose.x) + F64(x) * angle.cos() - F64(y) * angle.sin(),
    y: F64(pose.y) + F64(x) * angle.sin() + F64(y) * angle.cos(),
  }
}

// The claims use Pose.place too, so they wouldn't notice a mistake in it.
test "both ends of a limb are placed to the nearest unit, at any pose" (
  center: (i16, i16),
  turn: Turn,
  base: (i16, i16),
  tip: (i16, i16),
) {
  pose = Pose { x: center.0, y: center.1, turn }
  placed = pose.place(helpers.rod((base.0, base.1), (tip.0, tip.1)))
  expect (placed.base.center() - transformed(pose, base.0, base.1)).length() < 0.71
  expect (placed.tip.center() - transformed(pose, tip.0, tip.1)).length() < 0.71
}

// A replay rounds the pose as well. This is the furthest point that a Tangle may have.
test "a point that's drawn partway through a step is less than the skin from where it was checked" (
  angle: u16,
  slide: (i8, i8),
  twist: u8,
) {
  from = Pose { x: 17, y: -5, turn: angle }
  to = Pose { x: slide.0, y: slide.1, turn: from.turn + most_step_turn - Int(twist) % 8 }
  limb = helpers.rod((most_reach, 0), (0, 0))
  for instant in 0..=instants by 8 {
    share = F64(instant) / F64(instants)
    checked = from.place(limb).base.center() * (1.0 - share) + to.place(limb).base.center() * share
    drawn = transformed(from.during_step(to, instant), most_reach, 0)
    expect (drawn - checked).length() < F64(skin) - 0.5
  }
}
