// Tries the ways out that take no thought, so that a tangle which gives in to one can be passed
// over.
import math { tau }
import random
import ../play/hand { Hand }
import ../play/owed { Direction, Owed, steps_per_frame }
import ../play/push { Push }
import ../rules/route { Route }
import ../rules/pair { Pair, skin }
import ../rules/pose { Pose, degree, hinge }
import ../rules/vector { Vector }

const stride = 100

// Whether the loose antler can get free with no twist at all, by sliding along the lines of a grid.
pub fn can_slide_free(pair: Pair, start: Pose) -> Bool {
  var seen = Set.of([start]), waiting: List<Pose> = [start]
  while waiting.pop() is some(pose) {
    if pair.is_free(pose) { return true }
    for (across, down) in [(1, 0), (0, -1), (0, 1), (-1, 0)] {
      next = Pose { ..pose, x: pose.x + across * stride, y: pose.y + down * stride }
      if seen.has(next) or not pair.allows(pose, next, skin) { continue }
      seen.add(next)
      waiting.push(next)
    }
  }

  false
}

// The hand shakes by up to half a millimeter, and gives up after this many pushes that gain
// nothing.
const tremor = 5.0
const patience = 40
const shaky_tries = 6

// A swing of 120 degrees takes the antler's center this far.
const swung_out = 4000.0

// Whether it gets free if it's just twisted one way by a shaky hand, and left to slip along
// whatever it meets. A catch that this slips past is so slight that uneven frames could take a key
// past it.
pub fn can_twist_free(pair: Pair, start: Pose) -> Bool {
  var rng = random.new(1)
  for _ in 0..shaky_tries {
    var trail = Route.starting_at(pair, start, skin) else return false
    var furthest = start.turn, fruitless = 0
    while fruitless < patience and furthest > start.turn - 180 * degree {
      wanted = Push {
        slide: Vector.toward(tau * rng.float()) * tremor * rng.float(),
        twist: -0.002 - 0.01 * rng.float(),
        pivot: trail.end().locate(hinge),
      }

      if push.step(edit trail, wanted) and pair.is_free(trail.end()) { return true }
      fruitless = if trail.end().turn < furthest { 0 } else { fruitless + 1 }
      furthest = min(furthest, trail.end().turn)
    }

    // It can swing right out of the tangle, and yet keep too close for a line to fit between.
    if (trail.end().center() - start.center()).length() > swung_out { return true }
  }

  false
}

// The rule is 30 seconds, and the rest is a margin.
const held_seconds = 35.0

// At 60 frames a second, browsers report frames of these lengths in milliseconds, each list over
// and over. A tip that catches at one of them can slip past at another.
const frame_timings: List<List<F64>> = [
  [1000.0 / 60.0],
  [16.0],
  [16.7, 16.6, 16.7],
  [17.0, 16.0, 17.0],
]

// Whether it gets free if any one slide or twist key is held from the start.
pub fn can_one_key_free(pair: Pair, start: Pose) -> Bool {
  Direction.all.any(
    direction => frame_timings.any(frames => can_hold_free(pair, start, direction, frames))
  )
}

fn can_hold_free(pair: Pair, start: Pose, direction: Direction, frames: [F64]) -> Bool {
  var trail = Route.starting_at(pair, start, skin) else return false
  var owed = Owed(), elapsed = 0.0
  owed.tap(direction)
  while elapsed < held_seconds {
    before = trail.poses.size
    for milliseconds in frames {
      seconds = milliseconds / 1000.0
      elapsed += seconds
      owed.hold(direction, seconds)
      var left = owed.take_frame(seconds)
      for _ in 0..steps_per_frame {
        if not push.step(edit trail, Hand().push(trail.end()).with_step_of(edit left)) { break }
        if pair.is_free(trail.end()) { return true }
      }
    }

    // Once the tap has been played out, every round of frames asks the same, so a jam is for good.
    if trail.poses.size == before and elapsed > 0.1 { return false }
  }

  false
}
