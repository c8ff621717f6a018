import ./saved { Tries }
import ../rules/helpers { box_draft, season_after, with_spur }
import ../rules/pose { Pose, at_rest }

// The direct way out is 287 mm. This goes down and back first, as often as it takes to add the
// rest.
pub fn escape_of(travel: Int, draft: Draft = box_draft(), is_hinted: Bool = false) -> Best {
  var puzzle = Puzzle.resumed(draft) else panic("the bar can leave the box")
  if is_hinted { _ = puzzle.take_hint() }
  var depth = (travel - 287) * 5
  while depth > 0 {
    expect puzzle.go_straight_to(Pose { ..at_rest, y: min(depth, 900) })
      and puzzle.go_straight_to(at_rest)
    depth -= 900
  }

  expect puzzle.go_straight_to(Pose { x: 0, y: 0, turn: 9000 })
  expect puzzle.go_straight_to(Pose { x: 0, y: -1767, turn: 9000 })
  Best.of(puzzle) else panic("the bar is out of the box")
}

// The box, with an escape that dawdles enough to make its par 574.
fn roundabout_box() -> Draft {
  Draft { ..box_draft(), escape: escape_of(574).puzzle.trail.poses }
}

test "the best has the most stars, then the least travel, and on a tie is the earlier" {
  draft = roundabout_box()
  var best: Best? = none
  for (travel, is_hinted, stars, is_new_best) in [
    (600, true, 1, true),
    (900, false, 2, true),
    (950, false, 2, false),
    (900, false, 2, false),
    (862, false, 2, true),
    (861, false, 3, true),
    (500, true, 1, false),
  ] {
    escape = escape_of(travel, draft: draft, is_hinted: is_hinted)
    expect escape.puzzle.tangle.par() == 574 and escape.score == Score { stars, travel }
    expect escape.improves_on(best) == is_new_best
    if is_new_best { best = escape }
  }

  expect best?.score.travel == 861
}

test "the better of two bests is the first on a tie, and either is better than none" {
  (short, long) = (escape_of(300), escape_of(400))
  expect better_of(short, long) == short and better_of(long, short) == short
  expect better_of(none, long) == long and better_of(long, none) == long
  tied = escape_of(300, draft: with_spur(box_draft(), 1))
  expect tied.score == short.score and better_of(tied, short) == tied and tied != short
}

test "a best is read back whole, but only for its own season of its own stags" {
  best = escape_of(400, is_hinted: each(false, true))
  later = season_after(box_draft())
  expect Best.read(best.text(), later, 1) == best
  expect Best.read(best.text(), Draft { ..box_draft(), season: 2 }, 2) is none
  expect Best.read(best.text(), with_spur(later, 1), 1) is none
}

test "a best is dropped if it jumps a wall, isn't free, or has no comfortable escape for its par" {
  var tries = escape_of(287).puzzle.tries()
  match each(1, 2, 3, 4) {
    1 => tries.trail = [at_rest, Pose { x: 0, y: 2000, turn: 0 }]
    2 => tries.trail.truncate(60)
    3 => tries.trail = tries.trail[1..]
    else => tries.draft.escape.insert(1, Pose { x: 0, y: 920, turn: 0 })
  }

  expect Best.read(json.encode(Packed.of(tries)), box_draft(), 1) is none
}

test "a best is dropped if it has a head start, though its par has the same one" {
  upright = Draft { ..box_draft(), escape: box_draft().escape[45..] }
  tries = Tries { draft: upright, abandoned: [], trail: upright.escape }
  expect Best.read(packed_text(tries), upright, 1)?.score.travel == 180
  expect Best.read(packed_text(tries), box_draft(), 1) is none
}
