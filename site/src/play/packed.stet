// Tries in under a third of the room, so that a whole book of them fits in a browser.
import fnv
import json { Json }
import ./saved { Tries }
import ../rules/limb { Length }
import ../rules/pose { Pose, Turn, at_rest }
import ../rules/tangle { Draft }

// For each pose, how much its x, y and turn differ from those of the one before.
type Steps = List<i32>

// The antlers are left out, since the newest season has all of their tines. `antlers` tells them
// from those of other stags.
pub type Packed {
  pub readonly season: Int,
  antlers: u32,
  easing: Int,
  escape: Steps,
  is_hinted: Bool,
  trail: Steps,
  abandoned: List<Steps>,
}

pub Packed is Json { is_saved = true }

pub fn Packed.of(tries: Tries) -> Packed {
  Packed {
    season: tries.draft.season,
    antlers: fingerprint(tries.draft),
    easing: tries.draft.easing,
    escape: steps_through(tries.draft.escape),
    is_hinted: tries.is_hinted,
    trail: steps_through(tries.trail),
    abandoned: tries.abandoned.map(steps_through),
  }
}

// It's none if they weren't made on one of these stags' seasons. Their steps aren't checked here.
pub fn Packed.tries(self, newest: Draft) -> Tries? {
  claim if result is some(tries) {
    tries.draft.is_season_of(newest)
      and tries.draft.season == @season
      and tries.draft.escape.first() == newest.escape.first()
  }

  draft = try newest.in_season(@season)
  escape = try poses_along(@escape)

  // The antlers lock at the same pose in every season.
  if fingerprint(draft) != @antlers or escape.first() != newest.escape.first() { return none }
  var abandoned = List<List<Pose>>()
  for steps in @abandoned { abandoned.push(try poses_along(steps)) }
  Tries {
    draft: Draft { ..draft, easing: @easing, escape },
    abandoned,
    trail: try poses_along(@trail),
    is_hinted: @is_hinted,
  }
}

pub fn Packed.without_abandoned(self) -> Packed { Packed { ..self, abandoned: [] } }

// The newest season's tries are only packed when room is short, since an older page can't read
// that.
pub fn read_tries(text: Str, newest: Draft) -> Tries? {
  json.try_decode<Tries>(text) else try (try json.try_decode<Packed>(text)).tries(newest)
}

pub fn packed_text(tries: Tries) -> Text { json.encode(Packed.of(tries)) }

fn fingerprint(draft: Draft) -> u32 {
  discs = (draft.loose.limbs() + draft.fixed.limbs()).flat_map(limb => [limb.base, limb.tip])
  fnv.hash_32(discs.map(disc => "{disc.x} {disc.y} {disc.radius}").join(" "))
}

fn steps_through(poses: [Pose]) -> Steps {
  var steps = List<i32>(), last = at_rest
  for pose in poses {
    steps.extend([i32(pose.x - last.x), i32(pose.y - last.y), i32(pose.turn - last.turn)])
    last = pose
  }

  steps
}

fn poses_along(steps: [i32]) -> List<Pose>? {
  var poses = List<Pose>(), last = at_rest
  for step in steps.chunks(3) {
    [x, y, turn] = step else return none
    last = Pose {
      x: try Length.of(last.x + x),
      y: try Length.of(last.y + y),
      turn: try Turn.of(last.turn + turn),
    }

    poses.push(last)
  }

  poses
}
