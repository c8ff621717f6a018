// Looks back over a solved tangle, to tell the way out from the dead ends.
import ./loops { without_loops }
import ../rules/pose { Pose }
import ../rules/route { Route }
import ../rules/smoothing { smoothed }

// A trail has left the way out once it's this far from it, and found a dead end if it gets this
// far.
const astray = 80.0
const dead_end_distance = 190.0

// `furthest` is the pose on the path that's furthest from the way out.
pub data DeadEnd { path: List<Pose>, furthest: Pose }

// The last of the tries is the one that got free. `visited` has fewer poses of each, for the map.
pub type Review {
  tries: List<Route>,
  pub readonly visited: List<List<Pose>>,
  pub readonly escape: Route,
  pub readonly dead_ends: List<DeadEnd>,
}
  claim every route in @tries { route.sets_out_like(@escape) }
  // A dead end is shown at a pose that the antler really had.
  claim every dead_end in @dead_ends {
    any route in @tries { route.poses.has(dead_end.furthest) }
  }

// The antlers came free at the trail's pose at `freed`, and the rest is the stag's stepping back.
pub fn Review.of(trail: Route, freed: Size, abandoned: [Route]) -> Review {
  proved require freed < trail.poses.size
  proved require every route in abandoned { route.sets_out_like(trail) }
  claim result.tries == abandoned + [trail]
  claim result.escape.pair == trail.pair
  claim result.escape.start() == trail.start() and result.escape.end() == trail.end()
  claim every dead_end in result.dead_ends { not trail.poses[freed..].has(dead_end.furthest) }

  direct = without_loops(trail)
  tries = abandoned + [trail]
  visited = tries.map(route => spaced_out(route.poses))

  // The replay may cut the corner where they came free, but that's no less on the way out.
  way_out = direct.poses + without_loops(trail.up_to(freed)).poses + trail.poses[freed..]
  dead_ends = visited.flat_map(poses => dead_ends_in(poses, way_out))
  Review { tries, visited, escape: smoothed(direct), dead_ends: distinct(dead_ends) }
}

// The pose of a dead end if one is being inspected, and otherwise that of the replay.
pub fn Review.pose_at(self, progress: F64, inspected: Int?) -> Pose {
  claim @escape.can_lead_to(result)
  claim if inspected is none {
    @escape.passes(result)
  } else {
    any dead_end in @dead_ends { dead_end.furthest == result }
  }

  if inspected is some(index) { @dead_ends[index].furthest } else { @escape.pose_along(progress) }
}

// Leaves out poses that are too close together to tell apart on a map.
fn spaced_out(poses: List<Pose>) -> List<Pose> {
  claim every pose in result { poses.has(pose) }

  var kept = List<Pose>()
  for i, pose in poses {
    is_close = kept.last() is some(last) and last.distance_to(pose) < 15.0
    if not is_close or i == poses.size - 1 { kept.push(pose) }
  }

  kept
}

fn dead_ends_in(poses: [Pose], way_out: [Pose]) -> List<DeadEnd> {
  claim every dead_end in result {
    poses.has(dead_end.furthest) and not way_out.has(dead_end.furthest)
  }

  distances = poses.map(pose => distance_from(way_out, pose))
  var found = List<DeadEnd>(), from = 0
  while from < poses.size {
    var to = from, furthest = from
    while to < poses.size and distances[to] > astray {
      if distances[to] > distances[furthest] { furthest = to }
      to += 1
    }

    if distances[furthest] > dead_end_distance {
      path = poses[max(from - 1, 0)..min(to + 1, poses.size)]
      found.push(DeadEnd { path, furthest: poses[furthest] })
    }

    from = to + 1
  }

  found
}

fn distance_from(way: [Pose], pose: Pose) -> F64 {
  claim if way.has(pose) { result == 0.0 }

  if way.has(pose) { return 0.0 }
  var least = F64.infinity()
  for other in way { least = min(least, other.distance_to(pose)) }
  least
}

// Going down the same dead end twice doesn't make two of them.
fn distinct(dead_ends: [DeadEnd]) -> List<DeadEnd> {
  claim every dead_end in result { dead_ends.has(dead_end) }

  var kept = List<DeadEnd>()
  for dead_end in dead_ends {
    if kept.all(other => other.furthest.distance_to(dead_end.furthest) > astray) {
      kept.push(dead_end)
    }
  }

  kept
}
