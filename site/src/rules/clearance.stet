// Decides whether a moving limb stays clear of a fixed one, all the way through a step.
//
// It looks for a straight wall with the fixed limb on one side, and the moving limb on the other
// both before and after the step. Everything in between is then on that side too. Floats suggest
// which way the wall should face, and whole numbers decide, so rounding can't let a limb through.
import ./limb { Disc, Limb, Thickness }
import ./vector { Vector }

part proofs/clearance

// A disc whose numbers have been multiplied up, so that it can lie between whole positions.
pub spec data FineDisc { x: Int, y: Int, radius: Int }

spec fn fine(disc: Disc) -> FineDisc { FineDisc { x: disc.x, y: disc.y, radius: disc.radius } }

// The disc that's `share / parts` of the way from one to another, multiplied by `parts`.
spec fn between(from: FineDisc, to: FineDisc, share: Int, parts: Int) -> FineDisc {
  FineDisc {
    x: from.x * (parts - share) + to.x * share,
    y: from.y * (parts - share) + to.y * share,
    radius: from.radius * (parts - share) + to.radius * share,
  }
}

// The disc that's `along / parts` of the way up a limb, when `time / parts` of its step has passed.
// It's multiplied by `parts` twice.
spec fn disc_in_step(from: Limb, to: Limb, along: Int, time: Int, parts: Int) -> FineDisc {
  before = between(fine(from.base), fine(from.tip), along, parts)
  after = between(fine(to.base), fine(to.tip), along, parts)
  between(before, after, time, parts)
}

spec fn are_apart(one: FineDisc, other: FineDisc, gap: Int) -> Bool {
  (across, down, reach) = (other.x - one.x, other.y - one.y, one.radius + other.radius + gap)
  across * across + down * down >= reach * reach
}

// However finely the limbs and the step are divided, every disc of the moving limb is at least
// `gap` from every disc of the fixed one at every moment.
pub spec fn never_closer(fixed: Limb, from: Limb, to: Limb, gap: Thickness) -> Bool {
  opaque

  every parts: Int {
    every time in 0..=parts {
      every here in 0..=parts {
        every there in 0..=parts {
          are_apart(
            disc_in_step(fixed, fixed, here, time, parts),
            disc_in_step(from, to, there, time, parts),
            gap * parts * parts,
          )
        }
      }
    }
  }
}

// Limbs are divided this finely to look for an overlap.
const sections = 64

type Section = Int where 0 <= it <= sections

spec fn disc_at(limb: Limb, along: Section) -> FineDisc {
  between(fine(limb.base), fine(limb.tip), along, sections)
}

// Some disc of one limb cuts into some disc of the other.
pub spec fn overlap(fixed: Limb, loose: Limb) -> Bool {
  opaque

  any here: Section {
    any there: Section {
      not are_apart(disc_at(fixed, here), disc_at(loose, there), 0)
    }
  }
}

// The length that stands for one in a Direction.
const unit = 65_536

type Component = Int where -unit <= it <= unit

pub type Direction { x: Component, y: Component }
  claim @x * @x + @y * @y <= unit * unit

// The direction of a vector of length one. It's made a little short, to leave room for rounding.
pub fn Direction.along(vector: Vector) -> Direction {
  x: Component = (vector.x * F64(unit - 1)).to_int_clamped(-unit, unit)
  y: Component = (vector.y * F64(unit - 1)).to_int_clamped(-unit, unit)
  if x * x + y * y <= unit * unit { Direction { x, y } } else { Direction { x: 0, y: 0 } }
}

// How far a disc's front and back are in this direction.
fn Direction.front(self, disc: Disc) -> Int { @x * disc.x + @y * disc.y + disc.radius * unit }
fn Direction.back(self, disc: Disc) -> Int { @x * disc.x + @y * disc.y - disc.radius * unit }

// Whether all of `ahead` is at least `gap` further in this direction than all of `behind`.
pub fn Direction.divides(self, behind: Limb, ahead: Limb, gap: Thickness) -> Bool {
  wall = max(@front(behind.base), @front(behind.tip)) + gap * unit
  @back(ahead.base) >= wall and @back(ahead.tip) >= wall
}

fn Direction.shields(self, fixed: Limb, from: Limb, to: Limb, gap: Thickness) -> Bool {
  claim if result { never_closer(fixed, from, to, gap) }

  if not (@divides(fixed, from, gap) and @divides(fixed, to, gap)) { return false }
  proof wall_keeps_apart(self, fixed, from, to, gap)
  true
}

// It may refuse a step that would have been clear, if the step is long and goes round a corner.
// It tries the same walls for a step and for its reverse, so any step can be retraced.
pub fn stays_clear(fixed: Limb, from: Limb, to: Limb, gap: Thickness) -> Bool {
  claim if result { never_closer(fixed, from, to, gap) }

  // This settles many pairs cheaply.
  if rough_direction(fixed, from).shields(fixed, from, to, gap) { return true }

  before = fixed.approach(from).direction
  after = fixed.approach(to).direction
  Direction.along(before).shields(fixed, from, to, gap)
    or Direction.along(after).shields(fixed, from, to, gap)
    or Direction.along((before + after).unit()).shields(fixed, from, to, gap)
    or rough_direction(fixed, to).shields(fixed, from, to, gap)
}

// Whichever of up, down, left and right leads most nearly from one limb to the other.
fn rough_direction(from: Limb, to: Limb) -> Direction {
  (across, down) = (to.base.x - from.base.x, to.base.y - from.base.y)
  if across.abs() >= down.abs() {
    Direction { x: if across >= 0 { unit } else { -unit }, y: 0 }
  } else {
    Direction { x: 0, y: if down >= 0 { unit } else { -unit } }
  }
}

// It may miss an overlap that's too slight to show between the sections.
pub fn is_overlap_found(fixed: Limb, loose: Limb) -> Bool {
  claim if result { overlap(fixed, loose) }

  if stays_clear(fixed, loose, loose, 0) { return false }
  for here in 0..=sections {
    for there in 0..=sections {
      if discs_overlap(fixed, loose, here, there) { return true }
    }
  }

  false
}

fn discs_overlap(fixed: Limb, loose: Limb, here: Section, there: Section) -> Bool {
  claim result == not are_apart(disc_at(fixed, here), disc_at(loose, there), 0)

  (x, y, radius) = section_of(fixed, here)
  (other_x, other_y, other_radius) = section_of(loose, there)
  (across, down, reach) = (other_x - x, other_y - y, radius + other_radius)
  across * across + down * down < reach * reach
}

fn section_of(limb: Limb, along: Section) -> (Int, Int, Int) {
  claim disc_at(limb, along) == FineDisc { x: result.0, y: result.1, radius: result.2 }

  Limb { base, tip } = limb
  rest = sections - along
  (
    base.x * rest + tip.x * along,
    base.y * rest + tip.y * along,
    base.radius * rest + tip.radius * along,
  )
}

// An upright rectangle round some limbs. Nearly every two limbs are far apart, and comparing these
// settles that cheaply.
pub data Bounds { left: Int, right: Int, top: Int, bottom: Int }

pub fn Bounds.of(limb: Limb) -> Bounds {
  Bounds.of_disc(limb.base).joined(Bounds.of_disc(limb.tip))
}

pub fn Bounds.around(limbs: [Limb]) -> Bounds {
  proved require limbs.size > 0
  claim every limb in limbs { result.joined(Bounds.of(limb)) == result }

  var bounds = Bounds.of(limbs[0])
  for limb in limbs { bounds = bounds.joined(Bounds.of(limb)) }
  bounds
}

fn Bounds.of_disc(disc: Disc) -> Bounds {
  Disc { x, y, radius } = disc
  Bounds { left: x - radius, right: x + radius, top: y - radius, bottom: y + radius }
}

pub fn Bounds.joined(self, other: Bounds) -> Bounds {
  Bounds {
    left: min(@left, other.left),
    right: max(@right, other.right),
    top: min(@top, other.top),
    bottom: max(@bottom, other.bottom),
  }
}

pub fn Bounds.misses(self, other: Bounds, gap: Thickness) -> Bool {
  other.left >= @right + gap
    or @left >= other.right + gap
    or other.top >= @bottom + gap
    or @top >= other.bottom + gap
}
