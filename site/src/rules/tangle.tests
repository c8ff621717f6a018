import ./antler { Tine }
import ./helpers { box_draft, rod }

fn first() -> Tangle {
  Tangle.of(box_draft()) else panic("the bar can leave the box")
}

// The box with a spur on its right, and the bar with a stub of this length on one side.
fn second_draft(stub: Int = 100) -> Draft {
  draft = box_draft()
  Draft {
    ..draft,
    season: 2,
    easing: 11,
    loose: draft.loose.with_tine(Tine { season: 2, limbs: [rod((0, 0), (0, stub))] }),
    fixed: draft.fixed.with_tine(Tine { season: 2, limbs: [rod((1000, 0), (1400, 0))] }),
  }
}

test "an escape has to begin locked and end free" {
  draft = box_draft()
  expect Tangle.of(draft) is not none
  expect Tangle.of(Draft { ..draft, escape: draft.escape[..50] }) is none
  expect Tangle.of(Draft { ..draft, escape: draft.escape[65..] }) is none
  expect Tangle.of(Draft { ..draft, escape: [] }) is none
}

// The slot leaves 240 on each side of the bar.
test "an escape that's possible but cramped isn't offered" {
  expect Tangle.of(second_draft(stub: 195)) is not none
  expect Tangle.of(second_draft(stub: 205)) is none
}

test "a season has to keep every tine, add to both antlers, and be harder" {
  (before, after) = (box_draft(), second_draft())
  expect first().followed_by(after) is not none
  expect first().followed_by(Draft { ..after, loose: before.loose }) is none
  expect first().followed_by(Draft { ..after, fixed: before.fixed }) is none
  expect first().followed_by(Draft { ..after, easing: before.easing }) is none
  expect first().followed_by(Draft { ..after, season: 3 }) is none

  var trimmed = second_draft()
  trimmed.loose.tines[0].limbs[0].tip.x -= 1
  expect first().followed_by(trimmed) is none
}
