import json { Json }
import ./limb { Disc, Length, Limb, nearest_length }
import ./vector { Vector }

// Turns are in hundredths of a degree, clockwise. They go on counting past a full circle, so the
// difference between two of them says which way the antler went.
pub const degree = 100

const most_turn = 1_000_000_000

pub type Turn = Int where -most_turn <= it <= most_turn

// Where the loose antler's center is, and how far the antler is turned about that.
pub data Pose { x: Length, y: Length, turn: Turn }
pub Pose is Json

// Antlers are grown as they are when locked, so that this is where a tangle starts.
pub const at_rest = Pose { x: 0, y: 0, turn: 0 }

// A point between the stags' heads. Long tines curve round it, and so twists turn about it.
pub const hinge = Vector { x: 0.0, y: 2300.0 }

pub fn Pose.at(center: Vector, radians: F64) -> Pose {
  turn = (radians.to_degrees() * F64(degree)).round().to_int_clamped(-most_turn, most_turn)
  Pose { x: nearest_length(center.x), y: nearest_length(center.y), turn }
}

pub fn Pose.center(self) -> Vector { Vector { x: F64(@x), y: F64(@y) } }
pub fn Pose.degrees(self) -> F64 { F64(@turn) / F64(degree) }
pub fn Pose.radians(self) -> F64 { @degrees().to_radians() }

// Where a point of the loose antler is on the field.
pub fn Pose.locate(self, point: Vector) -> Vector {
  @center() + point.turned(Vector.toward(@radians()))
}

// Which point of the loose antler is at a place on the field.
pub fn Pose.point_at(self, place: Vector) -> Vector {
  (place - @center()).turned(Vector.toward(-@radians()))
}

pub fn Pose.place(self, limb: Limb) -> Limb {
  claim result.base.radius == limb.base.radius and result.tip.radius == limb.tip.radius

  @place_facing(limb, Vector.toward(@radians()))
}

// It's quicker than placing them one by one, since the heading is only worked out once.
pub fn Pose.place_all(self, limbs: [Limb]) -> List<Limb> {
  claim result.size == limbs.size and every i, limb in limbs { result[i] == @place(limb) }

  heading = Vector.toward(@radians())
  limbs.map(limb => @place_facing(limb, heading))
}

fn Pose.place_facing(self, limb: Limb, heading: Vector) -> Limb {
  Limb {
    base: Disc.at(@center() + limb.base.center().turned(heading), limb.base.radius),
    tip: Disc.at(@center() + limb.tip.center().turned(heading), limb.tip.radius),
  }
}

pub fn Pose.toward(self, other: Pose, share: F64) -> Pose {
  Pose.at(
    @center() + (other.center() - @center()) * share,
    @radians() + (other.radians() - @radians()) * share,
  )
}

// A step is divided into this many instants.
pub const instants = 1024

pub type Instant = Int where 0 <= it <= instants

// Whether a pose is one that a step goes through, to the nearest whole numbers.
pub spec fn is_in_step(from: Pose, to: Pose, pose: Pose) -> Bool {
  any instant: Instant {
    is_nearest(from.x, to.x, instant, pose.x)
      and is_nearest(from.y, to.y, instant, pose.y)
      and is_nearest(from.turn, to.turn, instant, pose.turn)
  }
}

spec fn is_nearest(from: Int, to: Int, instant: Instant, number: Int) -> Bool {
  exact = from * (instants - instant) + to * instant
  2 * (number * instants - exact).abs() <= instants
}

// It's like `toward`, but works in whole numbers, so that it can be proved to keep to the step.
pub fn Pose.during_step(self, to: Pose, instant: Instant) -> Pose {
  claim is_in_step(self, to, result)

  Pose {
    x: part_way(@x, to.x, instant),
    y: part_way(@y, to.y, instant),
    turn: part_way(@turn, to.turn, instant),
  }
}

fn part_way(from: Turn, to: Turn, instant: Instant) -> Int {
  claim is_nearest(from, to, instant, result) and min(from, to) <= result <= max(from, to)

  from + ((to - from) * instant + instants / 2).floor_div(instants)
}

// About how far a typical tine is from the antler's center.
pub const lever = 1500.0

// How far a typical tine travels from one pose to another, by sliding and turning together.
pub fn Pose.distance_to(self, other: Pose) -> F64 {
  slide = other.center() - @center()
  swing = (other.radians() - @radians()) * lever
  (slide.dot(slide) + swing * swing).sqrt()
}
