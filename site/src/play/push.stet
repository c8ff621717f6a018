// Moves the loose antler as far as it will go, and lets it slip along whatever it meets. This only
// proposes steps. The trail is a Route, which refuses any that isn't clear.
import ../rules/limb { Limb }
import ../rules/pair { Pair, extent }
import ../rules/pose { Pose }
import ../rules/route { Route }
import ../rules/vector { Vector }

// The most that one step slides and twists.
const longest_slide = 60.0
const widest_twist = 0.012

// Touching antlers rest this far apart, a little outside the skin, which leaves room for rounding.
const resting_gap = 9.0

// A twist may shove the antler this far off its course in one step. Any more, and it's jammed.
const most_give = 55.0

// A slide, and a twist in radians about a place on the field.
pub data Push { slide: Vector = Vector {}, twist: F64 = 0.0, pivot: Vector = Vector {} }

// As much of the push as one step can take.
fn Push.first_step(self) -> Push {
  Push {
    ..self,
    slide: @slide.limited_to(longest_slide),
    twist: @twist.clamp(-widest_twist, widest_twist),
  }
}

// This push, with one step's worth of `extra` taken off that and added to it.
pub fn Push.with_step_of(self, edit extra: Push) -> Push {
  share = extra.first_step()
  extra = Push { slide: extra.slide - share.slide, twist: extra.twist - share.twist }
  Push { ..self, slide: @slide + share.slide, twist: @twist + share.twist }
}

// Takes one short step toward where a push leads. Returns false if the antler is there, or is
// stuck.
pub fn step(edit trail: Route, push: Push) -> Bool {
  claim trail.continues(old trail)
  claim trail.poses.size == old trail.poses.size + if result { 1 } else { 0 }

  from = trail.end()
  walls = walls_near(trail.pair, from)
  Push { slide, twist, pivot } = push.first_step()

  // A twist that's jammed mustn't stop a slide, so the last tries leave it out.
  for (slide_share, twist_share) in [(1.0, 1.0), (0.5, 0.3), (1.0, 0.0), (0.3, 0.0)] {
    attempt = Push { slide: slide * slide_share, twist: twist * twist_share, pivot }
    to = pushed(from, try_slipping(attempt, walls) else continue)
    if from.distance_to(to) >= 2.0 and trail.step_to(to) { return true }
  }

  false
}

fn pushed(pose: Pose, push: Push) -> Pose {
  arm = (pose.center() - push.pivot).turned(Vector.toward(push.twist))
  Pose.at(push.pivot + arm + push.slide, pose.radians() + push.twist)
}

// A point of the loose antler, and the room that it has before it meets a wall that faces this way.
data Wall { point: Vector, facing: Vector, room: F64 }

// How far a push would take the point into the wall.
fn Wall.intrusion(self, push: Push) -> F64 {
  swing = (@point - push.pivot).cross(@facing) * push.twist
  -(@room + @facing.dot(push.slide) + swing)
}

// The push with its slide changed as little as it can be to stay out of every wall. This is
// Hildreth's method, in which each wall in turn adjusts how hard it's pushing back.
fn try_slipping(push: Push, walls: [Wall]) -> Push? {
  var slipped = push, forces = List.filled(walls.size, 0.0)
  for _ in 0..40 {
    for i, wall in walls {
      change = max(wall.intrusion(slipped), -forces[i])
      forces[i] += change
      slipped.slide += wall.facing * change
    }
  }

  give = most_give * push.twist.abs() / widest_twist
  is_jammed = walls.any(wall => wall.intrusion(slipped) > 2.0)
    or slipped.slide.length() > push.slide.length() + give + 1.0
  if is_jammed { none } else { slipped }
}

fn walls_near(pair: Pair, pose: Pose) -> List<Wall> {
  var walls = List<Wall>()
  for (fixed, loose) in near_limbs(pair, pose, 200.0) {
    facing = fixed.approach(loose).direction
    surface = extent([fixed], facing)
    for disc in [loose.base, loose.tip] {
      gap = disc.center().dot(facing) - F64(disc.radius) - surface
      walls.push(Wall { point: disc.center(), facing, room: max(gap - resting_gap, -1.0) })
    }
  }

  walls
}

// Each fixed limb and loose limb that are within `gap` of each other.
fn near_limbs(pair: Pair, pose: Pose, gap: F64) -> List<(Limb, Limb)> {
  bounds = pair.fixed.map(limb => (limb.center_at(0.5), bounding_radius(limb)))
  var near = List<(Limb, Limb)>()
  for limb in pair.loose {
    loose = pose.place(limb)
    (middle, reach) = (loose.center_at(0.5), bounding_radius(loose) + gap)
    for i, (center, radius) in bounds {
      if (center.x - middle.x).abs() > radius + reach
          or (center.y - middle.y).abs() > radius + reach {
        continue
      }

      if pair.fixed[i].approach(loose).gap < gap { near.push((pair.fixed[i], loose)) }
    }
  }

  near
}

fn bounding_radius(limb: Limb) -> F64 {
  limb.axis().length() / 2.0 + F64(max(limb.base.radius, limb.tip.radius))
}

// The places where the antlers are touching.
pub fn contacts(pair: Pair, pose: Pose) -> List<Vector> {
  var places = List<Vector>()
  for (fixed, loose) in near_limbs(pair, pose, resting_gap + 5.0) {
    place = touching_place(fixed, loose)
    if places.all(other => (other - place).length() > 150.0) { places.push(place) }
  }

  places
}

// Two limbs always come closest at an end of one of them.
fn touching_place(one: Limb, other: Limb) -> Vector {
  var place = Vector {}, least = F64.infinity()
  for (limb, disc) in [(one, other.base), (one, other.tip), (other, one.base), (other, one.tip)] {
    approach = limb.approach_disc(disc)
    if approach.gap < least {
      (place, least) = (disc.center() - approach.direction * F64(disc.radius), approach.gap)
    }
  }

  place
}
