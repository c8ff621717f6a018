import ./push { Push }
import ../rules/helpers { box_draft, in_the_box, season_after }
import ../rules/vector { Vector }

fn boxed() -> Lifetime {
  Lifetime(Puzzle.young(box_draft()) else panic("the bar can leave the box"))
}

fn Lifetime.step(edit self, wanted: Push) -> Bool {
  var way = @shown().trail.at_end()
  push.step(edit way, wanted) and @steer(way)
}

fn lower(edit stags: Lifetime, depth: F64) {
  expect stags.step(Push { slide: Vector { y: depth } })
}

test "a move that ends where it began doesn't count, whether or not it has ended yet" {
  var stags = boxed()
  lower(edit stags, 40.0)
  stags.end_move()
  lower(edit stags, 60.0)
  expect stags.last_move_began() == Pose { ..in_the_box, y: 40 }
  lower(edit stags, -60.0)
  if each(false, true) { stags.end_move() }
  expect stags.last_move_began() == in_the_box
}

test "a season that grows during a visit leaves the visit's moves, and not the newest's" {
  var stags = boxed()
  is_visiting = each(false, true)
  if is_visiting {
    expect stags.go_to(Visit { puzzle: stags.newest, purpose: :repeat })
  }

  lower(edit stags, 40.0)
  expect stags.prepare(season_after(box_draft())) and stags.grow()
  expect (stags.last_move_began() is not none) == is_visiting
}

type Event =
  | push(x: i8, y: i8, twist: i8)
  | rest
  | back
  | frame(left: u8)
  | arrive
  | hint
  | start_over

// The model keeps the poses where moves began, and knows nothing of the trail.
test "Back ends where each move began, the last first, and what it leaves can be reloaded" (
  events: List<Event>,
) {
  var stags = boxed(), starts = List<Pose>(), began: Pose? = none, goal: Pose? = none
  for event in events[..min(events.size, 16)] + [:back, :arrive] {
    here = stags.shown().trail.end()
    if event is :rest | :back and began.take() is some(start) and start != here {
      starts.push(start)
    }

    match event {
      :push(x, y, twist) => {
        wanted = Push { slide: Vector { x: F64(x), y: F64(y) }, twist: F64(twist) / 5000.0 }
        for _ in 0..6 {
          if stags.step(wanted) and began is none { began = here }
        }

        if goal is not none { expect stags.shown().trail.end() == here }
      }
      :rest => stags.end_move()
      :back => {
        expect stags.last_move_began() == starts.last()
        stags.go_back()
        if starts.pop() is some(start) { goal = start }
      }
      :frame(left) => stags.glide_on(F64(left))
      :arrive => stags.glide_on(0.0)
      :hint => _ = stags.take_hint()
      :start_over => {
        stags.start_over()
        (starts, began, goal) = ([], none, none)
      }
    }

    if stags.glide is none and goal.take() is some(pose) {
      expect stags.shown().trail.end() == pose
    }
  }

  puzzle = stags.newest
  expect goal is none
  expect Puzzle.resumed(box_draft(), is_solved: puzzle.is_free(), tries: puzzle.tries()) == puzzle
}
