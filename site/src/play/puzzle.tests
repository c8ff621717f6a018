import ./push { Push }
import ../rules/helpers { box_draft, in_the_box, season_after }

const upright = Pose { x: 0, y: 0, turn: 9000 }
const outside = Pose { x: 0, y: -2000, turn: 9000 }

fn boxed() -> Puzzle {
  Puzzle.young(box_draft()) else panic("the bar can leave the box")
}

// Takes one short step. Returns false if the antler didn't move.
pub fn push_once(edit puzzle: Puzzle, wanted: Push) -> Bool {
  var way = puzzle.trail.at_end()
  if not push.step(edit way, wanted) { return false }
  puzzle.follow(edit way, 1)
  true
}

test "only a saved tangle can begin at a later season" {
  second = season_after(box_draft())
  expect Puzzle.young(second) is none and Puzzle.resumed(second) is not none
  expect Puzzle.young(Draft { ..box_draft(), escape: [in_the_box] }) is none
}

test "a puzzle grows only into the season after its own, and only once" {
  var puzzle = boxed()
  second = season_after(box_draft())
  third = season_after(second)
  expect not puzzle.prepare(third) and not puzzle.grow()
  expect puzzle.prepare(second) and puzzle.grow() and puzzle.tangle.draft == second
  expect not puzzle.prepare(second) and not puzzle.grow()
  expect puzzle.prepare(third) and puzzle.grow() and puzzle.tangle.draft == third
}

test "starting over keeps the try, and the season that's been found" {
  var puzzle = boxed()
  expect puzzle.prepare(season_after(box_draft()))
  expect push_once(edit puzzle, Push { slide: Vector { y: 50.0 } })
  puzzle.start_over()
  expect puzzle.abandoned.map(route => route.end()) == [Pose { x: 0, y: 50, turn: 0 }]
  expect puzzle.grow()
}

test "last season's replay and hint aren't shown on this season's antlers" {
  var puzzle = boxed()
  hint = puzzle.take_hint()
  expect puzzle.go_straight_to(upright) and not puzzle.is_free()
  expect puzzle.go_straight_to(outside) and puzzle.is_free()
  review = puzzle.review()
  expect puzzle.shown_pose(review, 0.0, none) == in_the_box
  expect puzzle.ghost_pose(hint, 1.0) == hint.end()

  expect puzzle.prepare(season_after(box_draft())) and puzzle.grow()
  expect puzzle.shown_pose(review, 1.0, none) == in_the_box
  expect puzzle.ghost_pose(hint, 1.0) is none
}

const on_the_floor = Pose { x: 0, y: 900, turn: 0 }

// One try has been given up on the floor, and the bar is now upright.
fn halfway() -> Puzzle {
  var puzzle = boxed()
  expect puzzle.go_straight_to(on_the_floor)
  puzzle.start_over()
  expect puzzle.go_straight_to(upright)
  puzzle
}

test "any play is resumed just as it was" (pushes: List<(i8, i8, i8, Bool)>) {
  var puzzle = boxed()
  for (x, y, twist, starts_over) in pushes[..min(pushes.size, 6)] {
    if starts_over { puzzle.start_over() }
    wanted = Push { slide: Vector { x: F64(x), y: F64(y) }, twist: F64(twist) / 5000.0 }
    for _ in 0..20 { _ = push_once(edit puzzle, wanted) }
  }

  expect Puzzle.resumed(box_draft(), is_solved: puzzle.is_free(), tries: puzzle.tries()) == puzzle
}

test "all the tries are dropped if any isn't a clear movement from where the antlers lock" {
  poses: List<Pose> = each(
    [in_the_box, Pose { x: 0, y: 1200, turn: 0 }],
    [in_the_box, Pose { x: 0, y: 1000, turn: 0 }],
    [in_the_box, upright],
    [on_the_floor, in_the_box],
    [],
  )
  var tries = halfway().tries()
  if each(false, true) { tries.trail = poses } else { tries.abandoned.push(poses) }
  expect Puzzle.resumed(box_draft(), tries: tries) == boxed()
}

test "tries at another season are dropped, though they'd be clear in this one" {
  second = season_after(box_draft())
  tries = halfway().tries()
  expect Puzzle.resumed(second, tries: Tries { ..tries, draft: second })?.trail.end() == upright
  expect Puzzle.resumed(second, tries: tries) == Puzzle.resumed(second)
}

test "tries are dropped unless they end free just when a success was saved" {
  (is_free, is_solved) = (each(false, true), each(false, true))
  var puzzle = halfway()
  if is_free { expect puzzle.go_straight_to(outside) }
  expect Puzzle.resumed(box_draft(), is_solved: is_solved, tries: puzzle.tries())
    == if is_free == is_solved { puzzle } else { boxed() }
}

test "the stepping back is shown from where the antlers came free, and adds no travel" {
  var puzzle = halfway()
  expect puzzle.go_straight_to(Pose { ..upright, y: -1770 })
  travel = puzzle.travel()
  puzzle.step_back()
  expect [0.0, 0.5, 1.0].map(share => puzzle.parting_pose(share).x) == [0, -650, -1300]
  expect puzzle.travel() == travel
}

// The bar comes free at the top of its slot, and the sharpest corner leads straight back into that.
test "whichever way the stag steps back, the dead ends are just the real ones" (x: i8, y: i8) {
  var puzzle = boxed(), real = List<Pose>()
  if each(false, true) {
    real.push(Pose { x: 0, y: 900, turn: 0 })
    expect puzzle.go_straight_to(real[0]) and puzzle.go_straight_to(Pose { x: 0, y: 0, turn: 0 })
  }

  expect puzzle.go_straight_to(Pose { x: 0, y: 0, turn: 9000 })
  expect puzzle.go_straight_to(Pose { x: 0, y: -1767, turn: 9000 }) and puzzle.is_free()
  across = Int(x) * if y > 0 { 1 } else { 10 }
  expect puzzle.go_straight_to(Pose { x: across, y: -1767 + 10 * Int(y), turn: 9000 })
  expect puzzle.review().dead_ends.map(dead_end => dead_end.furthest) == real
}
