// Cuts the wandering out of a trail, for the replay and for hints.
import ../rules/pose { Pose }
import ../rules/route { Route }

// A trail that comes back this near to an earlier pose has gone round in a loop, if nothing is in
// between.
const loop_distance = 320.0

const beside = 80.0

// Takes the route from the pose at `at` to the latest one that's near by and in plain reach, and
// returns which that was.
pub fn skip_ahead(edit route: Route, poses: [Pose], at: Int) -> Int? {
  claim route.continues(old route)

  var blocked = List<Pose>()
  for later in reverse at + 2..poses.size {
    distance = poses[at].distance_to(poses[later])
    if distance > loop_distance { continue }

    // A pose that's right beside one that was out of reach isn't worth trying, unless it's nearer
    // still to here. That limits the tries, however many poses there are.
    if blocked.any(other => other.distance_to(poses[later]) < min(beside, distance)) { continue }
    if route.glide_to(poses[later]) { return later }
    blocked.push(poses[later])
  }

  if route.step_to(poses[at + 1]) { at + 1 } else { none }
}
