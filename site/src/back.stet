// Takes back the last move, by gliding the antler to where that began.
import math
import widgets/shortcuts
import ./animation { ease }
import ./game
import ./steering

// The glide's average speed, in the units of Pose.distance_to a second.
const speed = 1100.0

const least_seconds = 0.4
const most_seconds = 1.2

// If working out the way was slow, the glide hurries to end this long after the press. The rest of
// the two seconds is for slow frames.
const deadline = 1700ms

const commands = [
  shortcuts.Command { id: (), label: "Back", keys: "z" },
  shortcuts.Command { id: (), label: "Back", keys: "shift+z" },
]

var listener = shortcuts.Listener()

// True if Back was last pressed during a glide.
var is_flying_start = false
var pressed_at = Clock.monotonic()

// Holding Z takes back just one move, since there's no redo.
pub fn key_down(event: KeyEvent) {
  if not event.repeat and @listener.press(event, commands) is not none { press() }
}

pub fn press() {
  if not game.can_go_back { return }
  @pressed_at = Clock.monotonic()
  steering.let_go_until_pressed_again()
  @is_flying_start = game.glide_goal is not none
  game.go_back()
}

// It goes by the frames' own times, so that a slow screen doesn't make it last longer.
task glide {
  run while game.phase == :locked and game.glide_goal is not none
  restart on game.glide_goal

  length = game.stags?.glide?.length() else return

  // The first frame may be dated from before the way was worked out, which would make a jolt.
  _ = await Window.next_frame()
  began = await Window.next_frame()
  seconds_left = F64((deadline - (Clock.monotonic() - @pressed_at)).ms()) / 1000.0
  seconds = min(length / speed, seconds_left).clamp(least_seconds, most_seconds)
  loop {
    share = ((await Window.next_frame()) - began) / 1000.0 / seconds
    game.glide_on(length * (1.0 - progress_at(min(share, 1.0))))
  }
}

// An antler that's already gliding doesn't stop to set off again.
fn progress_at(share: F64) -> F64 {
  if @is_flying_start { (share * math.pi / 2.0).sin() } else { ease(share) }
}
