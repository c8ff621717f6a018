// What the fingers that are down, or the mouse, are asking the loose antler to do.
import ./push { Push }
import ../rules/pose { Pose, hinge }
import ../rules/vector { Vector }

// `place` is where it is on the field, and `point` is the point of the antler that it's holding.
data Finger { id: Int, place: Vector, point: Vector }

pub type Hand { fingers: List<Finger> = [], is_on_knob: Bool = false }

pub fn Hand.new() -> Hand { Hand {} }
pub fn Hand.is_holding(self) -> Bool { not @fingers.is_empty() }

pub fn Hand.press(edit self, id: Int, place: Vector, pose: Pose, is_on_knob: Bool) {
  @fingers.retain(finger => finger.id != id)
  if @fingers.size == 2 { return }
  @is_on_knob = is_on_knob and @fingers.is_empty()
  @fingers.push(Finger { id, place, point: place })
  @take_fresh_hold(pose)
}

pub fn Hand.move(edit self, id: Int, place: Vector) {
  for edit finger in @fingers {
    if finger.id == id { finger.place = place }
  }
}

pub fn Hand.lift(edit self, id: Int, pose: Pose) {
  if not @fingers.any(finger => finger.id == id) { return }
  @fingers.retain(finger => finger.id != id)
  @take_fresh_hold(pose)
}

// Without this, the antler would jump whenever a finger came or went.
fn Hand.take_fresh_hold(edit self, pose: Pose) {
  for edit finger in @fingers { finger.point = pose.point_at(finger.place) }
}

// One finger slides the antler, or twists it by the knob, and two do both. The pivot is what's
// held, or else the hinge, which is by the stag's head.
pub fn Hand.push(self, pose: Pose) -> Push {
  neck = pose.locate(hinge)
  match @fingers[..] {
    [finger] if @is_on_knob => Push {
      twist: angle_from(pose.locate(finger.point) - neck, finger.place - neck),
      pivot: neck,
    }
    [finger] => Push {
      slide: finger.place - pose.locate(finger.point),
      pivot: pose.locate(finger.point),
    }
    [one, other] => {
      (first, second) = (pose.locate(one.point), pose.locate(other.point))
      pivot = (first + second) / 2.0
      Push {
        slide: (one.place + other.place) / 2.0 - pivot,
        twist: angle_from(second - first, other.place - one.place),
        pivot,
      }
    }
    else => Push { pivot: neck }
  }
}

fn angle_from(one: Vector, other: Vector) -> F64 { one.cross(other).atan2(one.dot(other)) }
