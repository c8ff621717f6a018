// What part of the field the stage shows.
import ./animation { next_frame }
import ./game
import ./hint
import ./play/frame { Frame }
import ./rules/pair { Pair }
import ./rules/pose { Pose }
import ./rules/route { Route }
import ./rules/tangle { Tangle }
import ./rules/vector { Vector }
import ./steering

// The point of the loose antler's plane at which the knob for twisting it is drawn.
pub const knob = Vector { x: -650.0, y: -3550.0 }

// The lowest part of the pale stag's head.
const jaw = Vector { x: -1200.0, y: 3550.0 }

// This holds the stags' heads and a young pair of antlers.
const home = Frame { from: Vector { x: -3700.0, y: -4100.0 }, to: Vector { x: 3700.0, y: 4100.0 } }

var eased = home

// The ghost is always in the picture, even if it gets ahead of the camera or that's holding still.
pub live frame = if hint.ghost is some(pose) and game.tangle is some(tangle) {
  @eased.joined(around_loose(tangle.escape.pair, pose).padded(50.0))
} else {
  @eased
}

live wanted = if game.tangle is some(tangle) {
  frame_for(tangle, game.pose).joined(@hint_frame)
} else {
  home
}

// Room is made for the whole hint as it begins.
live hint_frame = if hint.moves is some(moves) { frame_along(moves) } else { home }

fn around_loose(pair: Pair, pose: Pose) -> Frame {
  Frame.around_limbs(pair.loose.map(limb => pose.place(limb)))
}

fn frame_along(route: Route) -> Frame {
  var whole = home
  for pose in route.poses {
    whole = whole.joined(around_loose(route.pair, pose).padded(200.0))
  }

  whole
}

fn frame_for(tangle: Tangle, pose: Pose) -> Frame {
  pair = tangle.escape.pair
  antlers = Frame.around_limbs(pair.fixed + pair.loose + pair.loose.map(limb => pose.place(limb)))
  home
    .joined(antlers.padded(200.0))
    .joined(Frame.around([pose.locate(knob), pose.locate(jaw)]).padded(500.0))
}

// It holds still during a drag, so that the field doesn't slip from under the pointer.
task follow {
  run while not steering.hand.is_holding() and not @eased.is_near(@wanted)

  var last_frame: F64? = none
  loop {
    seconds = await next_frame(edit last_frame)
    @eased = @eased.toward(@wanted, 1.0 - (-5.0 * seconds).exp())
  }
}
