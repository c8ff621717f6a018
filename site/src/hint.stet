// A ghost of the loose antler, which acts out the next few moves.
import ./animation { ease, next_frame }
import ./game
import ./play/guide
import ./rules/pose { Pose }

// The ghost's average speed, in the units of Pose.distance_to a second.
const speed = 450.0

pub var ghost: Pose? = none

pub action show() {
  restart if running

  (some(trail), some(tangle)) = (game.trail, game.tangle) else return
  moves = guide.next_moves(trail, tangle.escape) else tangle.escape
  seconds = (moves.length() / speed).clamp(1.0, 6.0)
  var last_frame: F64? = none, elapsed = 0.0
  while elapsed < seconds {
    @ghost = moves.pose_along(ease(elapsed / seconds))
    elapsed += await next_frame(edit last_frame)
  }

  // It waits at the end, to give the player something to aim for.
  @ghost = moves.end()
  await sleep(4s)
  @ghost = none
}

pub fn hide() {
  show.stop()
  @ghost = none
}

task hide_once_play_ends {
  run while game.phase != :locked

  hide()
}
