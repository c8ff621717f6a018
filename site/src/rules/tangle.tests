import ./helpers { box_draft, rod, season_after }

fn first() -> Tangle {
  Tangle.of(box_draft()) else panic("the bar can leave the box")
}

test "an escape has to begin locked and end free" {
  draft = box_draft()
  expect Tangle.of(draft) is not none
  expect Tangle.of(Draft { ..draft, escape: draft.escape[..50] }) is none
  expect Tangle.of(Draft { ..draft, escape: draft.escape[65..] }) is none
  expect Tangle.of(Draft { ..draft, escape: [] }) is none
}

// The slot leaves 240 on each side of the bar.
test "an escape that's possible but cramped isn't offered" {
  expect Tangle.of(season_after(box_draft(), stub: 195)) is not none
  expect Tangle.of(season_after(box_draft(), stub: 205)) is none
}

test "an antler that's too long for the skin to cover its arcs isn't offered" {
  (height, is_offered) = each((8000, true), (8001, false))
  var draft = box_draft()
  draft.loose.tines[0].limbs.push(rod((-height, 0), (-height, 0)))
  expect (Tangle.of(draft) is not none) == is_offered
}

test "a season has to keep every tine, add to both antlers, and be harder" {
  (before, after) = (box_draft(), season_after(box_draft()))
  expect first().followed_by(after) is not none
  expect first().followed_by(Draft { ..after, loose: before.loose }) is none
  expect first().followed_by(Draft { ..after, fixed: before.fixed }) is none
  expect first().followed_by(Draft { ..after, easing: before.easing }) is none
  expect first().followed_by(Draft { ..after, season: 3 }) is none

  var trimmed = season_after(box_draft())
  trimmed.loose.tines[0].limbs[0].tip.x -= 1
  expect first().followed_by(trimmed) is none
}

test "a season whose tines are out of the way is refused, whatever its figure for easing" {
  idle = season_after(box_draft())
  expect Tangle.of(idle) is not none
  expect first().followed_by(idle) is none
  expect first().followed_by(Draft { ..idle, easing: 1000 }) is none
}
