// Works out Back's glide: a short, smooth way from where the antler is to where it once was.
import ./loops { without_loops }
import ../rules/pose { Pose, degree }
import ../rules/route { Route }
import ../rules/smoothing { smoothed }

// The antler is drawn a whole step at a time, so a glide's steps are about a pixel long.
// A long glide takes several in each frame, so there they can be longer, and fewer to check.
fn stride_for(length: F64) -> F64 { max(8.0, length / 500.0) }

// Only an antler that has gone right round the other has more twist than this to undo. Its way back
// is too long to pull tight in time, and too fast for corners to show.
const most_tidied_turn = 270 * degree

// The way from the trail's end to its pose at `began`.
pub fn way_back(trail: Route, began: Size) -> Route {
  proved require began < trail.poses.size
  claim trail.leads_into(result) and result.end() == trail.poses[began]

  // A short cut mustn't end play before the antler has got there.
  claim if trail.is_never_free() { result.is_never_free() }

  var straight = trail.at_end()
  stride = stride_for(trail.end().distance_to(trail.poses[began]))
  if straight.go_straight_to(trail.poses[began], stride: stride, stays_locked: true) {
    return straight
  }

  retraced = trail.back_to(began)
  unlooped = without_loops(retraced, stays_locked: true)
  if (trail.end().turn - trail.poses[began].turn).abs() > most_tidied_turn {
    return in_short_steps(unlooped) else retraced
  }

  // A pull overshoots each corner, which one from the other end takes back.
  outward = pulled_tight(unlooped).back_to(0)
  direct = pulled_tight(outward).back_to(0)
  in_short_steps(smoothed(direct)) else in_short_steps(direct) else retraced
}

// Cuts out the detours that are too wide to count as loops.
fn pulled_tight(route: Route) -> Route {
  claim result.pair == route.pair and result.gap == route.gap
  claim result.start() == route.start() and result.end() == route.end()

  var tight = Route.starting_at(route.pair, route.start(), route.gap) else return route
  var at = 0
  while at < route.poses.size - 1 {
    at += reach_along(route.poses[at + 1..], tight)
    pose = route.poses[at]
    if not tight.go_straight_to(pose, stays_locked: true) and not tight.step_to(pose) {
      return route
    }
  }

  tight
}

// About how many of these poses are in plain reach of a route's end, and at least one.
fn reach_along(poses: [Pose], from: Route) -> Int {
  proved require poses.size > 0
  claim 1 <= result <= poses.size

  var reached = 1, missed = poses.size + 1, wanted = poses.size
  while wanted > reached {
    var trial = from.at_end()
    if trial.go_straight_to(poses[wanted - 1], stays_locked: true) {
      reached = wanted
    } else {
      missed = wanted
    }

    wanted = (reached + missed) / 2
  }

  reached
}

// It's none if the route would free the antlers. A step stays whole if it only just clears a tine,
// so that rounding would block its parts.
fn in_short_steps(route: Route) -> Route? {
  claim if result is some(fine) {
    fine.pair == route.pair
      and fine.gap == route.gap
      and fine.start() == route.start()
      and fine.end() == route.end()
      and (route.pair.is_free(route.start()) or fine.is_never_free())
  }

  var fine = try Route.starting_at(route.pair, route.start(), route.gap)
  stride = stride_for(route.length())
  for pose in route.poses[1..] {
    if fine.go_straight_to(pose, stride: stride, stays_locked: true) { continue }
    if route.pair.is_free(pose) or not fine.step_to(pose) { return none }
  }

  fine
}
