// Tries the ways out that take no thought, so that a tangle which gives in to one can be passed
// over.
import ./sprouts { hinge }
import ../play/push { Push }
import ../rules/route { Route }
import ../rules/pair { Pair, skin }
import ../rules/pose { Pose }

const stride = 100

// Whether the loose antler can get free with no twist at all, by sliding along the lines of a grid.
pub fn can_slide_free(pair: Pair, start: Pose) -> Bool {
  var seen = Set.of([start]), waiting: List<Pose> = [start]
  while waiting.pop() is some(pose) {
    if pair.is_free(pose) { return true }
    for (across, down) in [(1, 0), (0, -1), (0, 1), (-1, 0)] {
      next = Pose { ..pose, x: pose.x + across * stride, y: pose.y + down * stride }
      if seen.has(next) or not pair.allows(pose, next, skin) { continue }
      seen.add(next)
      waiting.push(next)
    }
  }

  false
}

// Whether it gets free if it's just twisted one way, and left to slip along whatever it meets.
pub fn can_twist_free(pair: Pair, start: Pose) -> Bool {
  var trail = Route.starting_at(pair, start, skin) else return false
  for _ in 0..200 {
    if not push.step(edit trail, Push { twist: -1.0, pivot: trail.end().locate(hinge) }) {
      return false
    }

    if pair.is_free(trail.end()) { return true }
  }

  false
}
