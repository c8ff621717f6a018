// Turns the pointer, the wheel and the keys into pushes, a frame at a time.
import ./animation { next_frame }
import ./game
import ./play/hand { Hand }
import ./play/push { Push }
import ./rules/vector { Vector }

// A held key moves this far in a second, and a tap on one counts as holding it briefly.
const slide_speed = 800.0
const twist_speed = 0.4
const tap_seconds = 0.04

// Less than this would be too little for a step, at least along a slanting tine, and would be lost.
// So it stays owed until there's more.
const least_slide = 12.0
const least_twist = 0.0015

// The antler follows a fast pointer by up to this many steps in a frame, and catches up later.
const steps_per_frame = 6

pub table Move | x: F64 | y: F64 | twist: F64 {
  left         | -1.0   | 0.0    | 0.0
  right        | 1.0    | 0.0    | 0.0
  up           | 0.0    | -1.0   | 0.0
  down         | 0.0    | 1.0    | 0.0
  twist_left   | 0.0    | 0.0    | -1.0
  twist_right  | 0.0    | 0.0    | 1.0
}

table move_for(key: Str) -> Move? {
  "ArrowLeft" or "a" or "A"  => :left
  "ArrowRight" or "d" or "D" => :right
  "ArrowUp" or "w" or "W"    => :up
  "ArrowDown" or "s" or "S"  => :down
  "q" or "Q"                 => :twist_left
  "e" or "E"                 => :twist_right
  else                       => none
}

pub var hand = Hand()
var held = Set<Move>()

// What taps and the wheel have asked for, which is played out over a few frames.
var owed_slide = Vector {}
var owed_twist = 0.0

live is_slide_due = @owed_slide.length() >= least_slide
live is_twist_due = @owed_twist.abs() >= least_twist

pub fn press(id: Int, place: Vector, is_on_knob: Bool) {
  if game.phase == :locked { @hand.press(id, place, game.pose, is_on_knob) }
}

pub fn move(id: Int, place: Vector) {
  if @hand.is_holding() { @hand.move(id, place) }
}

pub fn lift(id: Int) { @hand.lift(id, game.pose) }

pub fn twist_by(radians: F64) {
  if game.phase == :locked { @owed_twist = (@owed_twist + radians).clamp(-0.3, 0.3) }
}

pub fn key_down(event: KeyEvent) {
  move = move_for(event.key) else return
  if game.phase != :locked or event.ctrl or event.meta or event.alt { return }
  event.prevent_default()
  if not @held.has(move) { owe(move, tap_seconds) }
  @held.add(move)
}

pub fn key_up(event: KeyEvent) {
  if move_for(event.key) is some(move) { @held.swap_remove(move) }

  // A Mac doesn't report the keys that are let go while Command is down.
  if event.key == "Meta" { @held = Set<Move>() }
}

fn owe(move: Move, seconds: F64) {
  @owed_slide += Vector { x: move.x, y: move.y } * slide_speed * seconds
  @owed_twist += move.twist * twist_speed * seconds
}

pub fn let_go() {
  @hand = Hand()
  @held = Set<Move>()
  @owed_slide = Vector {}
  @owed_twist = 0.0
}

// A key that's let go in another window is never reported.
task let_go_on_blur {
  loop {
    await Window.wait_for(["blur"])
    let_go()
  }
}

task let_go_when_free {
  run while game.phase != :locked

  let_go()
}

task drive {
  run while @hand.is_holding() or @held.size > 0 or @is_slide_due or @is_twist_due

  var last_frame: F64? = none
  loop {
    seconds = await next_frame(edit last_frame)
    for move in copy @held { owe(move, seconds) }
    most_slide = max(3.0 * slide_speed * seconds, least_slide)
    most_twist = max(3.0 * twist_speed * seconds, least_twist)
    slide = if @is_slide_due { @owed_slide.limited_to(most_slide) } else { Vector {} }
    twist = if @is_twist_due { @owed_twist.clamp(-most_twist, most_twist) } else { 0.0 }
    @owed_slide -= slide
    @owed_twist -= twist
    advance(Push { slide, twist })
  }
}

// Follows the hand, and adds this frame's share of what's owed.
fn advance(extra: Push) {
  var left = extra
  for _ in 0..steps_per_frame {
    by_hand = @hand.push(game.pose)
    share = left.first_step()
    left = Push { slide: left.slide - share.slide, twist: left.twist - share.twist }
    wanted = Push {
      ..by_hand,
      slide: by_hand.slide + share.slide,
      twist: by_hand.twist + share.twist,
    }

    if not game.step(wanted) { return }
  }
}
