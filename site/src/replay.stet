// The look back at a tangle once it's solved: its dead ends, and the replay of the escape.
import worker
import ./animation { next_frame }
import ./game
import ./play/review { Review }
import ./rules/pose { at_rest }

// The replay's average speed, in the units of Pose.distance_to a second.
const speed = 1100.0

pub var review: Review? = none

// How much of the escape has been replayed, from 0 to 1.
pub var progress = 1.0

// The dead end that's being shown in place of the replay.
pub var inspected: Int? = none

// Where the loose antler is drawn.
pub live pose = if game.phase == :parting {
  game.puzzle?.parting_pose(game.parting) else at_rest
} else {
  game.puzzle?.shown_pose(@review, @progress, @inspected) else at_rest
}

task look_back {
  run while game.phase == :free
  restart on game.offers

  forget()
  puzzle = game.puzzle else return
  @review = await worker.run(() => puzzle.review()) else puzzle.review()
  if not Window.matches_media("(prefers-reduced-motion: reduce)") { play(pause: 900ms) }
}

task look_away {
  run while game.phase != :free

  forget()
}

fn forget() {
  play.stop()
  (@inspected, @review, @progress) = (none, none, 1.0)
}

// It winds back along the escape first, so that the antler never jumps.
pub action play(pause: Duration = 0s) {
  restart if running

  length = @review?.escape.length() else return
  @inspected = none
  await sleep(pause)
  await run_to(0.0, 0.7 * @progress)
  await sleep(400ms)
  await run_to(1.0, max(length / speed, 2.0))
}

fn run_to(goal: F64, seconds: F64) {
  from = @progress
  var last_frame: F64? = none, elapsed = 0.0
  while elapsed < seconds {
    elapsed += await next_frame(edit last_frame)
    @progress = from + (goal - from) * animation.ease(elapsed / seconds)
  }
}

pub fn scrub_to(share: F64) {
  play.stop()
  (@inspected, @progress) = (none, share)
}

// Choosing the one that's showing goes back to the replay.
pub fn inspect(index: Int) {
  play.stop()
  @inspected = if @inspected == index { none } else { index }
}
