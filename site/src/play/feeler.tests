// Holds each control still on real antlers, beside a plain antler that takes every step.
import random
import ./hand { knob_place }
import ./owed { Direction, Owed }
import ../rules/helpers { full_grown_draft, pair_104_draft, pair_224_draft }
import ../rules/pair { skin }
import ../rules/vector { Vector }

type Control = mouse | knob | fingers | keys | mouse_and_keys | knob_and_keys | fingers_and_keys

// Somewhere along an escape, with the hand or the keys pulling somewhere else.
fn drawn_hold(control: Control, seed: Int) -> (Route, Hand, Set<Direction>) {
  var rng = random.new(seed), hand = Hand(), keys = Set<Direction>()
  draft = [pair_104_draft(), pair_224_draft(), full_grown_draft()][rng.below(3)]
  pose = draft.escape[rng.below(draft.escape.size * 3 / 4)]
  pull = Vector.toward(rng.float() * 6.3) * rng.float() * 2000.0
  is_on_knob = control is :knob | :knob_and_keys
  place = pose.locate(if is_on_knob { knob_place } else { Vector {} })
  if control != :keys { hand.press(1, place, pose, is_on_knob) }
  hand.move(1, place + pull)
  if control is :fingers | :fingers_and_keys {
    hand.press(2, place + 1500.0, pose, false)
    hand.move(1, place + pull * 1.5)
    hand.move(2, place + 1500.0 + pull * 2.0)
  }

  if control is not :mouse | :knob | :fingers {
    for _ in 0..2 { keys.add(Direction.all[rng.below(Direction.all.size)]) }
  }

  (Route.starting_at(draft.pair(), pose, skin) else panic("the escape is clear"), hand, keys)
}

// Real frames are uneven.
const frame_seconds = [0.016, 0.017, 0.033, 0.016, 0.007]

// Returns the antler's and the plain one's steps in the last of four seconds.
fn last_second(control: Control, seed: Int) -> (Route, Route) {
  (start, hand, keys) = drawn_hold(control, seed)
  var trail = start, plain = start, feeler = Feeler(start), owed = Owed()
  for frame in 0..225 {
    if frame == 169 { (trail, plain) = (trail.at_end(), plain.at_end()) }
    seconds = frame_seconds[frame % frame_seconds.size]
    for key in keys { owed.hold(key, seconds) }
    var extra = owed.take_frame(seconds)
    if feeler.advance(hand, extra) is some(way) {
      var left = copy way
      trail.take_steps(edit left, way.poses.size - 1)
    }

    for _ in 0..steps_per_frame {
      if plain.pair.is_free(plain.end()) { break }
      if not push.step(edit plain, hand.push(plain.end()).with_step_of(edit extra)) { break }
    }

    if trail.pair.is_free(trail.end()) { break }
  }

  (trail, plain)
}

fn is_rattling(route: Route) -> Bool {
  route.length() > 4.0 * route.start().distance_to(route.end())
}

fn expect_rest_beside(trail: Route, plain: Route) {
  expect not is_rattling(trail) and trail.end().distance_to(plain.end()) < 35.0
}

// Few holds are wedges that rattle, so these were picked from 1,500 of each kind.
test "the antler comes to rest where a plain one rattles" {
  set_time_limit(4m)
  (control, seed) = each(
    (Control.mouse, 496),
    (Control.mouse, 517),
    (Control.fingers, 39),
    (Control.fingers, 729),
    (Control.keys, 58),
    (Control.keys, 86),
    (Control.mouse_and_keys, 10),
    (Control.knob_and_keys, 1),
    (Control.fingers_and_keys, 2),
  )
  (trail, plain) = last_second(control, seed)

  // This one works loose after three seconds, and twists a tenth of a degree further.
  steps = if (control, seed) == (Control.keys, 58) { 2 } else { 0 }
  expect is_rattling(plain) and trail.poses.size == 1 + steps
  expect_rest_beside(trail, plain)
}

test "however it's held, the antler slips as far as a plain one, and doesn't rattle" {
  set_time_limit(4m)
  (trail, plain) = last_second(Control.all[each(0..Control.all.size)], each(20..24))
  expect_rest_beside(trail, plain)
}
