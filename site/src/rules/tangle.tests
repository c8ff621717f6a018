import ./antler { Tine }
import ./helpers { box_draft, rod, season_after, with_idle_tines, with_tine }

fn first() -> Tangle {
  Tangle.of(box_draft()) else panic("the bar can leave the box")
}

test "an escape has to begin locked and end free" {
  draft = box_draft()
  expect Tangle.of(draft) is not none
  expect Tangle.of(Draft { ..draft, escape: draft.escape[..50] }) is none
  expect Tangle.of(Draft { ..draft, escape: draft.escape[65..] }) is none
  expect Tangle.of(Draft { ..draft, escape: [] }) is none
}

// The slot leaves 240 on each side of the bar.
test "an escape that's possible but cramped isn't offered" {
  expect Tangle.of(with_idle_tines(box_draft(), stub: 195)) is not none
  expect Tangle.of(with_idle_tines(box_draft(), stub: 205)) is none
}

test "an antler that's too long for the skin to cover its arcs isn't offered" {
  (height, is_offered) = each((8000, true), (8001, false))
  var draft = box_draft()
  draft.loose.tines[0].limbs.push(rod((-height, 0), (-height, 0)))
  expect (Tangle.of(draft) is not none) == is_offered
}

test "a season has to keep every tine, add to both antlers, and be harder" {
  (before, after) = (box_draft(), season_after(box_draft()))
  expect first().followed_by(after) is not none
  expect first().followed_by(Draft { ..after, loose: before.loose }) is none
  expect first().followed_by(Draft { ..after, fixed: before.fixed }) is none
  expect first().followed_by(Draft { ..after, easing: before.easing }) is none
  expect first().followed_by(Draft { ..after, season: 3 }) is none

  var trimmed = season_after(box_draft())
  trimmed.loose.tines[0].limbs[0].tip.x -= 1
  expect first().followed_by(trimmed) is none
}

test "a season whose tines are out of the way is refused, whatever its figure for easing" {
  idle = with_idle_tines(box_draft())
  expect Tangle.of(idle) is not none
  expect first().followed_by(idle) is none
  expect first().followed_by(Draft { ..idle, easing: 1000 }) is none
}

// The bar's right edge went out along x = 30, and the new tine's left edge is 30 short of its tip.
test "a tine that only makes the old escape cramped doesn't block it" {
  (tip, is_accepted) = each((55, true), (61, false), (80, false))
  var draft = season_after(box_draft())
  draft.fixed.tines[1].limbs[0].tip.x = tip
  expect Tangle.of(draft) is not none and (first().followed_by(draft) is not none) == is_accepted
}

test "a tine that's met only once the antlers are free doesn't block an escape" {
  draft = box_draft()
  last = Tangle.of(Draft {
    ..draft,
    escape: draft.escape
      + [Pose { x: 2000, y: -2000, turn: 9000 }, Pose { x: 2000, y: 0, turn: 9000 }],
  }) else panic("the bar can go on round the box")

  idle = with_idle_tines(draft)
  next = Draft {
    ..idle,
    fixed: with_tine(idle.fixed, Tine { season: 2, limbs: [rod((1400, 0), (2000, 0))] }),
  }

  expect Tangle.of(next) is not none and last.followed_by(next) is none
}
