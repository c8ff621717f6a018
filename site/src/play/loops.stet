// Cuts the wandering out of a trail, for the replay, for hints and for Back.
import ../rules/pose { Pose }
import ../rules/route { Route }

// A trail that comes back this near to an earlier pose has gone round in a loop, if nothing is in
// between.
const loop_distance = 320.0

const beside = 80.0

pub fn without_loops(trail: Route, stays_locked: Bool = false) -> Route {
  claim result.pair == trail.pair
    and result.gap == trail.gap
    and result.start() == trail.start()
    and result.end() == trail.end()

  var direct = Route.starting_at(trail.pair, trail.start(), trail.gap) else return trail
  var at = 0
  while at < trail.poses.size - 1 {
    at = skip_ahead(edit direct, trail.poses, at, stays_locked: stays_locked) else return trail
  }

  if direct.start() == trail.start() and direct.end() == trail.end() { direct } else { trail }
}

// Takes the route from the pose at `at` to the latest one that's near by and in plain reach, and
// returns which that was.
pub fn skip_ahead(edit route: Route, poses: [Pose], at: Int, stays_locked: Bool = false) -> Int? {
  claim route.continues(old route)

  var blocked = List<Pose>()
  for later in reverse at + 2..poses.size {
    distance = poses[at].distance_to(poses[later])
    if distance > loop_distance { continue }

    // A pose that's right beside one that was out of reach isn't worth trying, unless it's nearer
    // still to here. That limits the tries, however many poses there are.
    if blocked.any(other => other.distance_to(poses[later]) < min(beside, distance)) { continue }
    if route.go_straight_to(poses[later], stays_locked: stays_locked) { return later }
    blocked.push(poses[later])
  }

  if route.step_to(poses[at + 1]) { at + 1 } else { none }
}
