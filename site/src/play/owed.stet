// What keys and the wheel have asked the loose antler to do, which is played out over a few frames.
import ./push { Push }
import ../rules/vector { Vector }

// A held key moves this far in a second, and a tap on one counts as holding it briefly.
const slide_speed = 800.0
const twist_speed = 0.4
const tap_seconds = 0.04

// Less than this would be too little for a step, at least along a slanting tine, and would be lost.
// So it stays owed until there's more.
const least_slide = 12.0
const least_twist = 0.0015

// The antler follows a fast pointer by up to this many steps in a frame, and catches up later.
pub const steps_per_frame = 6

// The ways in which a key can slide or twist the antler.
pub table Direction | x: F64 | y: F64 | twist: F64 {
  twist_left        | 0.0    | 0.0    | -1.0
  twist_right       | 0.0    | 0.0    | 1.0
  left              | -1.0   | 0.0    | 0.0
  right             | 1.0    | 0.0    | 0.0
  up                | 0.0    | -1.0   | 0.0
  down              | 0.0    | 1.0    | 0.0
}

pub type Owed { slide: Vector = Vector {}, twist: F64 = 0.0 }

pub fn Owed.new() -> Owed { Owed {} }

pub fn Owed.tap(edit self, direction: Direction) { @hold(direction, tap_seconds) }

pub fn Owed.hold(edit self, direction: Direction, seconds: F64) {
  @slide += Vector { x: direction.x, y: direction.y } * slide_speed * seconds
  @twist += direction.twist * twist_speed * seconds
}

pub fn Owed.twist_by(edit self, radians: F64) { @twist = (@twist + radians).clamp(-0.3, 0.3) }

pub fn Owed.is_due(self) -> Bool { @is_slide_due() or @is_twist_due() }
fn Owed.is_slide_due(self) -> Bool { @slide.length() >= least_slide }
fn Owed.is_twist_due(self) -> Bool { @twist.abs() >= least_twist }

// Takes off the share that's played out in a frame of this length.
pub fn Owed.take_frame(edit self, seconds: F64) -> Push {
  most_slide = max(3.0 * slide_speed * seconds, least_slide)
  most_twist = max(3.0 * twist_speed * seconds, least_twist)
  slide = if @is_slide_due() { @slide.limited_to(most_slide) } else { Vector {} }
  twist = if @is_twist_due() { @twist.clamp(-most_twist, most_twist) } else { 0.0 }
  @slide -= slide
  @twist -= twist
  Push { slide, twist }
}
