// A ghost of the loose antler, which acts out the next few moves.
import ./animation { ease, next_frame }
import ./game
import ./rules/route { Route }

// The ghost's average speed, in the units of Pose.distance_to a second.
const speed = 450.0

// The moves that are being acted out, and how much of them has been, from 0 to 1.
pub var moves: Route? = none
var progress = 0.0

pub live ghost = if @moves is some(moves) {
  game.puzzle?.ghost_pose(moves, @progress)
} else {
  none
}

// A press that's ignored leaves the last hint playing.
pub fn ask() {
  if game.can_steer { show() }
}

action show() {
  restart if running

  hint = game.take_hint() else return
  seconds = (hint.length() / speed).clamp(1.0, 6.0)
  @moves = hint
  var last_frame: F64? = none, elapsed = 0.0
  while elapsed < seconds {
    @progress = ease(elapsed / seconds)
    elapsed += await next_frame(edit last_frame)
  }

  // It waits at the end, to give the player something to aim for.
  @progress = 1.0
  await sleep(4s)
  @moves = none
}

pub fn hide() {
  show.stop()
  @moves = none
}

task hide_for_another_puzzle {
  restart on game.offers

  hide()
}

task hide_once_play_ends {
  run while game.phase != :locked

  hide()
}
