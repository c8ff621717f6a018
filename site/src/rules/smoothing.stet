// Turns a jerky route into one smooth movement between the same two poses.
import ./pose { Pose }
import ./route { Route }

const stride = 70.0
const passes = 14

pub fn smoothed(route: Route) -> Route {
  claim result.pair == route.pair and result.gap == route.gap
  claim result.start() == route.start() and result.end() == route.end()

  var poses = thinned(route)
  for _ in 0..passes { relax(edit poses, route) }
  if poses.first() != route.start() or poses.last() != route.end() { return route }
  Route.through(route.pair, poses, route.gap) else route
}

// Leaves out poses, so that the steps are about a stride long wherever there's room.
fn thinned(route: Route) -> List<Pose> {
  poses = route.poses
  var kept: List<Pose> = [poses[0]], at = 0
  while at < poses.size - 1 {
    var next = at + 1
    while next + 1 < poses.size and poses[at].distance_to(poses[next + 1]) <= stride { next += 1 }
    while next > at + 1 and not route.pair.allows(poses[at], poses[next], route.gap) {
      next = (at + 1 + next) / 2
    }

    kept.push(poses[next])
    at = next
  }

  kept
}

// Moves each pose toward the middle of its neighbors, as far as the antlers allow.
fn relax(edit poses: [Pose], route: Route) {
  for i in 1..poses.size - 1 {
    (before, after) = (poses[i - 1], poses[i + 1])
    for share in [1.0, 0.4] {
      moved = poses[i].toward(before.toward(after, 0.5), share)
      if moved.distance_to(poses[i]) < 1.5 { break }
      if route.pair.allows(before, moved, route.gap)
          and route.pair.allows(moved, after, route.gap) {
        poses[i] = moved
        break
      }
    }
  }
}
