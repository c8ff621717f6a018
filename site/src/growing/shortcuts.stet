// Tries the ways out that take no thought, so that a tangle which gives in to one can be passed
// over.
import ./sprouts { hinge }
import ../play/hand { Hand }
import ../play/owed { Move, Owed, steps_per_frame }
import ../play/push { Push }
import ../rules/route { Route }
import ../rules/pair { Pair, skin }
import ../rules/pose { Pose }

const stride = 100

// Whether the loose antler can get free with no twist at all, by sliding along the lines of a grid.
pub fn can_slide_free(pair: Pair, start: Pose) -> Bool {
  var seen = Set.of([start]), waiting: List<Pose> = [start]
  while waiting.pop() is some(pose) {
    if pair.is_free(pose) { return true }
    for (across, down) in [(1, 0), (0, -1), (0, 1), (-1, 0)] {
      next = Pose { ..pose, x: pose.x + across * stride, y: pose.y + down * stride }
      if seen.has(next) or not pair.allows(pose, next, skin) { continue }
      seen.add(next)
      waiting.push(next)
    }
  }

  false
}

// Whether it gets free if it's just twisted one way, and left to slip along whatever it meets.
pub fn can_twist_free(pair: Pair, start: Pose) -> Bool {
  var trail = Route.starting_at(pair, start, skin) else return false
  for _ in 0..200 {
    if not push.step(edit trail, Push { twist: -1.0, pivot: trail.end().locate(hinge) }) {
      return false
    }

    if pair.is_free(trail.end()) { return true }
  }

  false
}

// The rule is 30 seconds, and the rest is a margin.
const held_seconds = 35.0

// At 60 frames a second, browsers report frames of these lengths in milliseconds, each list over
// and over. A tip that catches at one of them can slip past at another.
const frame_timings: List<List<F64>> = [
  [1000.0 / 60.0],
  [16.0],
  [16.7, 16.6, 16.7],
  [17.0, 16.0, 17.0],
]

// Whether it gets free if any one slide or twist key is held from the start.
pub fn can_one_key_free(pair: Pair, start: Pose) -> Bool {
  Move.all.any(move => frame_timings.any(frames => can_hold_free(pair, start, move, frames)))
}

fn can_hold_free(pair: Pair, start: Pose, move: Move, frames: [F64]) -> Bool {
  var trail = Route.starting_at(pair, start, skin) else return false
  var owed = Owed(), elapsed = 0.0
  owed.tap(move)
  while elapsed < held_seconds {
    before = trail.poses.size
    for milliseconds in frames {
      seconds = milliseconds / 1000.0
      elapsed += seconds
      owed.hold(move, seconds)
      var left = owed.take_frame(seconds)
      for _ in 0..steps_per_frame {
        if not push.step(edit trail, Hand().push(trail.end()).with_step_of(edit left)) { break }
        if pair.is_free(trail.end()) { return true }
      }
    }

    // Once the tap has been played out, every round of frames asks the same, so a jam is for good.
    if trail.poses.size == before and elapsed > 0.1 { return false }
  }

  false
}
