// Works out a hint: the next stretch of the escape, starting from wherever the player has got to.
import ./loops { skip_ahead }
import ../rules/pose { Pose }
import ../rules/route { Route }

// How much of the escape a hint gives away, in the units of Pose.distance_to.
const stretch = 900.0

// The way back along the trail, without its loops, to where the escape is in plain reach, and then
// some way along that. If the way back is long, it's only the first stretch of it.
pub fn next_moves(trail: Route, escape: Route) -> Route? {
  claim if result is some(guide) { guide.pair == trail.pair and guide.start() == trail.end() }

  var guide = try Route.starting_at(trail.pair, trail.end(), trail.gap)
  way_back = trail.poses.reversed()
  var at = 0
  while not join(edit guide, escape.poses) and guide.length() < stretch {
    if at == way_back.size - 1 { return none }
    at = try skip_ahead(edit guide, way_back, at)
  }

  guide
}

// Returns false, and leaves the guide as it was, if the nearest part of the escape is out of reach.
fn join(edit guide: Route, escape: [Pose]) -> Bool {
  claim guide.continues(old guide)

  nearest = nearest_to(guide.end(), escape)
  if not guide.go_straight_to(escape[nearest]) { return false }

  var shown = 0.0
  for pose in escape[nearest + 1..] {
    shown += guide.end().distance_to(pose)
    if not guide.step_to(pose) or shown > stretch { break }
  }

  true
}

fn nearest_to(pose: Pose, poses: [Pose]) -> Int {
  var nearest = 0
  for i, other in poses {
    if other.distance_to(pose) < poses[nearest].distance_to(pose) { nearest = i }
  }

  nearest
}
