// Turns the pointer, the wheel and the keys into pushes, a frame at a time.
import ./animation { next_frame }
import ./game
import ./play/feeler { Feeler }
import ./play/hand { Hand }
import ./play/owed { Direction, Owed }
import ./play/push { Push }
import ./rules/vector { Vector }

table direction_for(key: Str) -> Direction? {
  "ArrowLeft" or "a" or "A"  => :left
  "ArrowRight" or "d" or "D" => :right
  "ArrowUp" or "w" or "W"    => :up
  "ArrowDown" or "s" or "S"  => :down
  "q" or "Q"                 => :twist_left
  "e" or "E"                 => :twist_right
  else                       => none
}

pub var hand = Hand()
var owed = Owed()

// The keys that are down, each by its place on the keyboard.
var keys = Map<Text, Direction>()
live held = Set.of(@keys.values())

// It starts afresh when the keys or the wheel ask for something new, which may be to go back.
var feeler: Feeler? = none

// The keys that haven't been pressed since Back was, and so are ignored if they repeat.
var dropped = Set<Direction>()

live is_driving = @hand.is_holding() or @held.size > 0 or @owed.is_due()

pub fn press(id: Int, place: Vector, is_on_knob: Bool) {
  if game.can_steer { @hand.press(id, place, game.pose, is_on_knob) }
}

pub fn move(id: Int, place: Vector) {
  if @hand.is_holding() { @hand.move(id, place) }
}

pub fn lift(id: Int) { @hand.lift(id, game.pose) }

pub fn twist_by(radians: F64) {
  if not game.can_steer { return }
  @owed.twist_by(radians)
  @feeler = none
}

// A key's name can change while it's down, as with a Mac's Option key, but its place can't. Some
// keyboards on a screen give no place.
fn place_of(event: KeyEvent) -> Text {
  if event.code == "" { event.key.lower_ascii() } else { event.code }
}

pub fn key_down(event: KeyEvent) {
  // A Mac doesn't report the keys that are let go while Command is down.
  if event.key == "Meta" { let_go_of_keys() }

  direction = direction_for(event.key) else return
  if game.phase != :locked or event.ctrl or event.meta or event.alt { return }
  event.prevent_default()
  if not event.repeat { @dropped.swap_remove(direction) }
  if not game.can_steer or @dropped.has(direction) { return }
  if not @held.has(direction) { @owed.tap(direction) }
  @keys[place_of(event)] = direction
}

pub fn key_up(event: KeyEvent) {
  @keys.swap_remove(place_of(event))
  if event.key == "Meta" { let_go_of_keys() }
}

pub fn let_go_of_keys() { @keys = Map() }

pub fn let_go() {
  @hand = Hand()
  let_go_of_keys()
  @owed = Owed()
}

pub fn let_go_until_pressed_again() {
  @dropped = Set.of(Direction.all)
  let_go()
}

// A key that's let go in another window is never reported.
task let_go_on_blur {
  loop {
    await Window.wait_for(["blur"])
    let_go()
  }
}

task let_go_for_another_puzzle {
  restart on game.offers

  let_go()
}

task let_go_when_free {
  run while game.phase != :locked

  let_go()
}

task feel_afresh {
  restart on @held, @is_driving

  @feeler = none
}

task drive {
  run while @is_driving

  var last_frame: F64? = none
  loop {
    seconds = await next_frame(edit last_frame)
    for direction in @held { @owed.hold(direction, seconds) }
    advance(@owed.take_frame(seconds))
  }
}

// Follows the hand, and adds this frame's share of what's owed.
fn advance(extra: Push) {
  if @feeler is none { @feeler = Feeler(game.puzzle?.trail else return) }
  if edit @feeler is some(feeler) and feeler.advance(@hand, extra) is some(way) {
    if game.steer(way) { end_move_at_rest() }
  }
}

action end_move_at_rest() {
  restart if running

  await sleep(game.rest_time)
  await until not @is_driving
  game.end_move()
}
