import ../rules/helpers { bar_and_box, in_the_box, way_out_of_the_box }
import ../rules/pair { skin }

fn hint_after(stops: [Pose]) -> Route {
  escape = Route.through(bar_and_box, way_out_of_the_box(), 40) else panic("the way out is clear")
  var trail = Route.starting_at(bar_and_box, in_the_box, skin) else panic("the bar fits in the box")
  for stop in stops { expect trail.glide_to(stop) }
  hint = next_moves(trail, escape) else panic("there's always a hint")
  expect hint.start() == trail.end()
  hint
}

// Each two degrees count as 52.4, so it takes 18 of them to pass 900.
test "a hint gives away only the next stretch" {
  expect hint_after([]).end() == Pose { x: 0, y: 0, turn: 3600 }
}

test "a hint goes on from where the player is" {
  expect hint_after([Pose { x: 0, y: 0, turn: 9000 }]).end() == Pose { x: 0, y: -1000, turn: 9000 }
}

test "a hint backs out of a dead end first" {
  hint = hint_after([
    Pose { x: 0, y: 0, turn: 9000 },
    Pose { x: 800, y: 0, turn: 9000 },
    Pose { x: 800, y: -220, turn: 9000 },
  ])
  expect hint.end().x == 0 and hint.end().y <= -1000
}
