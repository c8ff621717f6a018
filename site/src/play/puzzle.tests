import ../rules/helpers { box_draft, in_the_box, season_after }
import ../rules/vector { Vector }

const upright = Pose { x: 0, y: 0, turn: 9000 }
const outside = Pose { x: 0, y: -2000, turn: 9000 }

fn boxed() -> Puzzle {
  Puzzle.young(box_draft()) else panic("the bar can leave the box")
}

test "only a saved tangle can begin at a later season" {
  second = season_after(box_draft())
  expect Puzzle.young(second) is none and Puzzle.resumed(second) is not none
  expect Puzzle.young(Draft { ..box_draft(), escape: [in_the_box] }) is none
}

test "a puzzle grows only into the season after its own, and only once" {
  var puzzle = boxed()
  second = season_after(box_draft())
  third = season_after(second)
  expect not puzzle.prepare(third) and not puzzle.grow()
  expect puzzle.prepare(second) and puzzle.grow() and puzzle.tangle.draft == second
  expect not puzzle.prepare(second) and not puzzle.grow()
  expect puzzle.prepare(third) and puzzle.grow() and puzzle.tangle.draft == third
}

test "starting over keeps the try, and the season that's been found" {
  var puzzle = boxed()
  expect puzzle.prepare(season_after(box_draft()))
  expect puzzle.step(Push { slide: Vector { y: 50.0 } })
  puzzle.start_over()
  expect puzzle.abandoned.map(route => route.end()) == [Pose { x: 0, y: 50, turn: 0 }]
  expect puzzle.grow()
}

test "last season's replay and hint aren't shown on this season's antlers" {
  var puzzle = boxed()
  hint = puzzle.hint()
  expect puzzle.glide_to(upright) and not puzzle.is_free()
  expect puzzle.glide_to(outside) and puzzle.is_free()
  review = puzzle.review()
  expect puzzle.shown_pose(review, 0.0, none) == in_the_box
  expect puzzle.ghost_pose(hint, 1.0) == hint.end()

  expect puzzle.prepare(season_after(box_draft())) and puzzle.grow()
  expect puzzle.shown_pose(review, 1.0, none) == in_the_box
  expect puzzle.ghost_pose(hint, 1.0) is none
}
