// The two antlers as solid shapes: which steps the loose one may take, and when it's free.
import math { tau }
import ./clearance {
  Bounds, Direction, bounds_keep_apart, is_overlap_found, limb_retraces, never_closer, overlap,
  stays_clear,
}
import ./limb { Limb, Thickness }
import ./pose { Pose, degree }
import ./vector { Vector }

// A step is checked as if each point went in a straight line, though a turn takes it round an arc.
// In a turn this small, the two are less than `skin` apart, for a point that's within `most_reach`
// of the antler's center.
pub const most_step_turn = 2 * degree
pub const most_reach = 8000

// The antlers always keep this far apart, which is too little to see.
pub const skin = 4

pub data Pair { fixed: List<Limb>, loose: List<Limb> }

pub spec fn is_clear_step(pair: Pair, from: Pose, to: Pose, gap: Thickness) -> Bool {
  (to.turn - from.turn).abs() <= most_step_turn and every loose in pair.loose {
    every fixed in pair.fixed { never_closer(fixed, from.place(loose), to.place(loose), gap) }
  }
}

pub proof fn step_retraces(pair: Pair, from: Pose, to: Pose, gap: Thickness) {
  require is_clear_step(pair, from, to, gap)
  claim is_clear_step(pair, to, from, gap) and is_clear_step(pair, to, to, gap)

  prove every loose in pair.loose {
    every fixed in pair.fixed {
      never_closer(fixed, to.place(loose), from.place(loose), gap)
        and never_closer(fixed, to.place(loose), to.place(loose), gap)
    }
  } by {
    limb_retraces(fixed, from.place(loose), to.place(loose), gap)
  }
}

pub fn Pair.allows(self, from: Pose, to: Pose, gap: Thickness) -> Bool {
  claim if result { is_clear_step(self, from, to, gap) }

  if (to.turn - from.turn).abs() > most_step_turn { return false }
  bounds = @fixed.map(Bounds.of)
  var first = 0
  while first < @loose.size {
    invariant every loose in @loose[..first] {
      every fixed in @fixed { never_closer(fixed, from.place(loose), to.place(loose), gap) }
    }

    group = @loose[first..min(first + group_size, @loose.size)]
    if not is_group_clear(@fixed, bounds, from.place_all(group), to.place_all(group), gap) {
      return false
    }

    first += group.size
  }

  true
}

// Limbs that come one after another are close together, so most fixed limbs miss a whole group.
const group_size = 10

fn is_group_clear(
  limbs: [Limb],
  bounds: [Bounds],
  from: [Limb],
  to: [Limb],
  gap: Thickness,
) -> Bool {
  proved require bounds.size == limbs.size
    and every i, limb in limbs { bounds[i] == Bounds.of(limb) }
  proved require from.size == to.size and from.size > 0
  claim if result {
    every i, before in from {
      every fixed in limbs { never_closer(fixed, before, to[i], gap) }
    }
  }

  swept = Bounds.around(from).joined(Bounds.around(to))
  var near = List<Limb>()
  for i, fixed in limbs {
    invariant every seen in limbs[..i] { near.has(seen) or Bounds.of(seen).misses(swept, gap) }

    if not bounds[i].misses(swept, gap) { near.push(fixed) }
  }

  near_bounds = near.map(Bounds.of)
  for i, before in from {
    if not is_clear_of_all(near, near_bounds, before, to[i], gap) { return false }
    prove every fixed in limbs { near.has(fixed) or never_closer(fixed, before, to[i], gap) } by {
      if not near.has(fixed) { bounds_keep_apart(fixed, before, to[i], gap) }
    }
  }

  true
}

fn is_clear_of_all(limbs: [Limb], bounds: [Bounds], from: Limb, to: Limb, gap: Thickness) -> Bool {
  proved require bounds.size == limbs.size
    and every i, limb in limbs { bounds[i] == Bounds.of(limb) }
  claim if result {
    every fixed in limbs { never_closer(fixed, from, to, gap) }
  }

  // The near ones are picked out first, or the compiler works out the exact test for every limb.
  swept = Bounds.of(from).joined(Bounds.of(to))
  var near = List<Limb>()
  for i, fixed in limbs {
    invariant every seen in limbs[..i] { near.has(seen) or never_closer(seen, from, to, gap) }

    if bounds[i].misses(swept, gap) {
      proof bounds_keep_apart(fixed, from, to, gap)
    } else {
      near.push(fixed)
    }
  }

  near.all(fixed => stays_clear(fixed, from, to, gap))
}

pub spec fn overlaps_at(pair: Pair, pose: Pose) -> Bool {
  any loose in pair.loose {
    any fixed in pair.fixed { overlap(fixed, pose.place(loose)) }
  }
}

// Going through these poses would put one antler into the other, before they had come free.
pub spec fn is_blocked(pair: Pair, way: [Pose]) -> Bool {
  opaque

  any at, pose in way {
    overlaps_at(pair, pose) and every before in 0..at { not pair.is_free(way[before]) }
  }
}

pub fn Pair.blocks(self, way: [Pose]) -> Bool {
  claim if result { is_blocked(self, way) }

  at = way.find_where(pose => @is_overlap_found(pose)) else return false
  not way[..at].any(pose => @is_free(pose))
}

fn Pair.is_overlap_found(self, pose: Pose) -> Bool {
  claim if result { overlaps_at(self, pose) }

  // Most poses are clear, and this is the quick way to tell.
  if @allows(pose, pose, 0) { return false }
  for loose in @loose {
    placed = pose.place(loose)
    if @fixed.any(fixed => is_overlap_found(fixed, placed)) { return true }
  }

  false
}

// The antlers are free once a straight line can be drawn between them.
pub fn Pair.is_free(self, pose: Pose) -> Bool {
  claim if result {
    any direction: Direction {
      every loose in @loose {
        every fixed in @fixed { direction.divides(fixed, pose.place(loose), skin) }
      }
    }
  }

  not @is_plainly_locked(pose) and @is_line_found(pose)
}

// A few limbs of each antler are enough to rule out most directions, which is much quicker.
fn Pair.is_plainly_locked(self, pose: Pose) -> Bool {
  (fixed, loose) = (sample_of(@fixed), pose.place_all(sample_of(@loose)))
  in_doubt = partings.filter(direction => room_between(fixed, loose, direction) >= 0.0)
  if in_doubt.is_empty() { return true }
  placed = pose.place_all(@loose)
  in_doubt.all(direction => room_between(@fixed, placed, direction) < 0.0)
}

fn sample_of(limbs: [Limb]) -> List<Limb> { limbs.chunks(16).map(chunk => chunk[0]) }

fn Pair.is_line_found(self, pose: Pose) -> Bool {
  direction = Direction.along(@widest_parting(pose))
  for loose in @loose {
    placed = pose.place(loose)
    if not @fixed.all(fixed => direction.divides(fixed, placed, skin)) { return false }
  }

  true
}

const partings: List<Vector> = List.filled_by(72, i => Vector.toward(tau * F64(i) / 72.0))

// The direction in which the loose antler is furthest ahead of the fixed one.
pub fn Pair.widest_parting(self, pose: Pose) -> Vector {
  placed = pose.place_all(@loose)
  var widest = Vector {}, most_room = -F64.infinity()
  for direction in partings {
    room = room_between(@fixed, placed, direction)
    if room > most_room { (widest, most_room) = (direction, room) }
  }

  widest
}

fn room_between(behind: [Limb], ahead: [Limb], direction: Vector) -> F64 {
  -extent(ahead, -direction) - extent(behind, direction)
}

// How far some limbs reach from the origin in a direction.
pub fn extent(limbs: [Limb], direction: Vector) -> F64 {
  var furthest = -F64.infinity()
  for limb in limbs {
    furthest = max(furthest, limb.base.center().dot(direction) + F64(limb.base.radius))
    furthest = max(furthest, limb.tip.center().dot(direction) + F64(limb.tip.radius))
  }

  furthest
}
