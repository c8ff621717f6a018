import ../rules/pair { Pair, skin }
import ../rules/pose { Pose }

const stride = 100

// Whether the loose antler can get free with no twist at all, by sliding along the lines of a grid.
pub fn can_slide_free(pair: Pair, start: Pose) -> Bool {
  var seen = Set.of([start]), waiting: List<Pose> = [start]
  while waiting.pop() is some(pose) {
    if pair.is_free(pose) { return true }
    for (across, down) in [(1, 0), (0, -1), (0, 1), (-1, 0)] {
      next = Pose { ..pose, x: pose.x + across * stride, y: pose.y + down * stride }
      if seen.has(next) or not pair.allows(pose, next, skin) { continue }
      seen.add(next)
      waiting.push(next)
    }
  }

  false
}
