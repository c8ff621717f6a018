// Why a wall between two limbs keeps them apart.
part of clearance

spec fn fine_front(direction: Direction, disc: FineDisc) -> Int {
  direction.x * disc.x + direction.y * disc.y + disc.radius * unit
}

spec fn fine_back(direction: Direction, disc: FineDisc) -> Int {
  direction.x * disc.x + direction.y * disc.y - disc.radius * unit
}

// If two discs are behind a wall, so is every disc between them.
proof fn stays_behind(
  direction: Direction,
  from: FineDisc,
  to: FineDisc,
  wall: Int,
  share: Int,
  parts: Int,
) {
  require 0 <= share <= parts
  require fine_front(direction, from) <= wall, fine_front(direction, to) <= wall
  claim fine_front(direction, between(from, to, share, parts)) <= wall * parts
}

// The same is true ahead of it.
proof fn stays_ahead(
  direction: Direction,
  from: FineDisc,
  to: FineDisc,
  wall: Int,
  share: Int,
  parts: Int,
) {
  require 0 <= share <= parts
  require fine_back(direction, from) >= wall, fine_back(direction, to) >= wall
  claim fine_back(direction, between(from, to, share, parts)) >= wall * parts
}

// A vector is at least as long as its shadow in any direction. This is Cauchy's inequality.
proof fn outreaches_shadow(x: Int, y: Int, across: Int, down: Int, reach: Int) {
  require x * x + y * y <= unit * unit
  require 0 <= reach * unit <= x * across + y * down
  claim across * across + down * down >= reach * reach

  shadow = x * across + y * down
  sideways = x * down - y * across
  length_squared = across * across + down * down

  // The shadow and what's left over are the two sides of a right triangle.
  prove shadow * shadow + sideways * sideways == (x * x + y * y) * length_squared
  prove sideways * sideways >= 0

  // So the shadow is no longer than the vector, and no shorter than the reach.
  mul_monotonic(x * x + y * y, unit * unit, length_squared)
  mul_monotonic(reach * unit, shadow, shadow)
}

proof fn discs_keep_apart(
  direction: Direction,
  fixed: Limb,
  from: Limb,
  to: Limb,
  gap: Thickness,
  here: Int,
  there: Int,
  time: Int,
  parts: Int,
) {
  require direction.divides(fixed, from, gap), direction.divides(fixed, to, gap)
  require 0 <= here <= parts, 0 <= there <= parts, 0 <= time <= parts
  claim are_apart(
    disc_in_step(fixed, fixed, here, time, parts),
    disc_in_step(from, to, there, time, parts),
    gap * parts * parts,
  )

  near_wall = max(direction.front(fixed.base), direction.front(fixed.tip))
  stays_behind(direction, fine(fixed.base), fine(fixed.tip), near_wall, here, parts)
  still = between(fine(fixed.base), fine(fixed.tip), here, parts)
  stays_behind(direction, still, still, near_wall * parts, time, parts)

  far_wall = near_wall + gap * unit
  stays_ahead(direction, fine(from.base), fine(from.tip), far_wall, there, parts)
  stays_ahead(direction, fine(to.base), fine(to.tip), far_wall, there, parts)
  before = between(fine(from.base), fine(from.tip), there, parts)
  after = between(fine(to.base), fine(to.tip), there, parts)
  stays_ahead(direction, before, after, far_wall * parts, time, parts)

  one = disc_in_step(fixed, fixed, here, time, parts)
  other = disc_in_step(from, to, there, time, parts)
  prove still.radius >= 0 and before.radius >= 0 and after.radius >= 0
  prove one.radius >= 0 and other.radius >= 0 and gap * parts * parts >= 0
  reach = one.radius + other.radius + gap * parts * parts
  outreaches_shadow(direction.x, direction.y, other.x - one.x, other.y - one.y, reach)
}

proof fn wall_keeps_apart(direction: Direction, fixed: Limb, from: Limb, to: Limb, gap: Thickness) {
  require direction.divides(fixed, from, gap), direction.divides(fixed, to, gap)
  claim never_closer(fixed, from, to, gap)

  prove every parts: Int {
    every time in 0..=parts {
      every here in 0..=parts {
        every there in 0..=parts {
          are_apart(
            disc_in_step(fixed, fixed, here, time, parts),
            disc_in_step(from, to, there, time, parts),
            gap * parts * parts,
          )
        }
      }
    }
  } by {
    discs_keep_apart(direction, fixed, from, to, gap, here, there, time, parts)
  }
}

// A side of a rectangle is a wall like any other.
pub proof fn bounds_keep_apart(fixed: Limb, from: Limb, to: Limb, gap: Thickness) {
  require Bounds.of(fixed).misses(Bounds.of(from).joined(Bounds.of(to)), gap)
  claim never_closer(fixed, from, to, gap)

  (still, swept) = (Bounds.of(fixed), Bounds.of(from).joined(Bounds.of(to)))
  if swept.left >= still.right + gap {
    wall_keeps_apart(Direction { x: unit, y: 0 }, fixed, from, to, gap)
  } else if still.left >= swept.right + gap {
    wall_keeps_apart(Direction { x: -unit, y: 0 }, fixed, from, to, gap)
  } else if swept.top >= still.bottom + gap {
    wall_keeps_apart(Direction { x: 0, y: unit }, fixed, from, to, gap)
  } else {
    wall_keeps_apart(Direction { x: 0, y: -unit }, fixed, from, to, gap)
  }
}

proof fn discs_end_apart(
  fixed: Limb,
  from: Limb,
  to: Limb,
  gap: Thickness,
  here: Section,
  there: Section,
) {
  require never_closer(fixed, from, to, gap)
  claim are_apart(disc_at(fixed, here), disc_at(to, there), 0)

  one = disc_in_step(fixed, fixed, here, sections, sections)
  other = disc_in_step(from, to, there, sections, sections)
  prove are_apart(one, other, gap * sections * sections)
  prove are_apart(one, other, 0)
}

// A step that's clear all the way is clear at its end.
pub proof fn ends_without_overlap(fixed: Limb, from: Limb, to: Limb, gap: Thickness) {
  require never_closer(fixed, from, to, gap)
  claim not overlap(fixed, to)

  prove every here: Section {
    every there: Section { are_apart(disc_at(fixed, here), disc_at(to, there), 0) }
  } by {
    discs_end_apart(fixed, from, to, gap, here, there)
  }
}

proof fn discs_retrace(
  fixed: Limb,
  from: Limb,
  to: Limb,
  gap: Thickness,
  here: Int,
  there: Int,
  time: Int,
  parts: Int,
) {
  require never_closer(fixed, from, to, gap)
  require 0 <= here <= parts, 0 <= there <= parts, 0 <= time <= parts

  spec still = disc_in_step(fixed, fixed, here, time, parts)
  claim are_apart(still, disc_in_step(to, from, there, time, parts), gap * parts * parts)
  claim are_apart(still, disc_in_step(to, to, there, time, parts), gap * parts * parts)

  // Each moment of the reverse is a moment of the step, and resting at its end is its last.
  for_reverse = parts - time
  prove still == disc_in_step(fixed, fixed, here, for_reverse, parts)
  prove disc_in_step(to, from, there, time, parts)
    == disc_in_step(from, to, there, for_reverse, parts)
  prove still == disc_in_step(fixed, fixed, here, parts, parts)
  prove disc_in_step(to, to, there, time, parts) == disc_in_step(from, to, there, parts, parts)
}

// A step that's clear is clear backward too, and so is resting at its end.
pub proof fn limb_retraces(fixed: Limb, from: Limb, to: Limb, gap: Thickness) {
  require never_closer(fixed, from, to, gap)
  claim never_closer(fixed, to, from, gap) and never_closer(fixed, to, to, gap)

  prove every parts: Int {
    every time in 0..=parts {
      every here in 0..=parts {
        every there in 0..=parts {
          still = disc_in_step(fixed, fixed, here, time, parts)
          are_apart(still, disc_in_step(to, from, there, time, parts), gap * parts * parts)
            and are_apart(still, disc_in_step(to, to, there, time, parts), gap * parts * parts)
        }
      }
    }
  } by {
    discs_retrace(fixed, from, to, gap, here, there, time, parts)
  }
}
