import ../rules/helpers { bar_and_box, in_the_box, rod, way_out_of_the_box }
import ../rules/pair { Pair, skin }

fn hint_after(stops: [Pose]) -> Route {
  escape = Route.through(bar_and_box, way_out_of_the_box(), 40) else panic("the way out is clear")
  var trail = Route.starting_at(bar_and_box, in_the_box, skin) else panic("the bar fits in the box")
  for stop in stops { expect trail.go_straight_to(stop) }
  hint = next_moves(trail, escape) else panic("there's always a hint")
  expect hint.start() == trail.end()
  hint
}

// Each two degrees count as 52.4, so it takes 18 of them to pass 900.
test "a hint gives away only the next stretch" {
  expect hint_after([]).end() == Pose { x: 0, y: 0, turn: 3600 }
}

test "a hint goes on from where the player is" {
  expect hint_after([Pose { x: 0, y: 0, turn: 9000 }]).end() == Pose { x: 0, y: -1000, turn: 9000 }
}

test "a hint backs out of a dead end first" {
  hint = hint_after([
    Pose { x: 0, y: 0, turn: 9000 },
    Pose { x: 800, y: 0, turn: 9000 },
    Pose { x: 800, y: -220, turn: 9000 },
  ])
  expect hint.end().x == 0 and hint.end().y <= -1000
}

fn route_round_the_wall(stops: [(Int, Int)]) -> Route {
  peg_and_wall = Pair { fixed: [rod((0, -2000), (0, 2000))], loose: [rod((0, 0), (0, 10))] }
  var route = Route.starting_at(peg_and_wall, Pose { x: 200, y: 2200, turn: 0 }, skin)
    else panic("the peg starts past the wall's end")
  for (x, y) in stops { expect route.go_straight_to(Pose { x, y, turn: 0 }) }
  route
}

// The escape goes up the right of a wall. The player has gone up its left, and paces about there.
test "however long a player has been lost, hints are short and lead out without the pacing" (
  places: List<(u8, i8)>,
  laps: u8,
) {
  escape = route_round_the_wall([(200, -2000)])
  stops: List<(Int, Int)> = [(-200, 2200), (-200, 0)]
    + places[..min(places.size, 6)].map(((x, y)) => (-200 - 3 * Int(x), 8 * Int(y)))
  var trail = route_round_the_wall(stops)
  way_back_and_out = trail.length() + escape.length()
  for _ in 0..laps % 32 {
    far_end = trail.end()
    expect trail.go_straight_to(Pose { ..far_end, x: far_end.x - 400 })
      and trail.go_straight_to(far_end)
  }

  var shown = 0.0
  while trail.end() != escape.end() {
    hint = next_moves(trail, escape) else panic("there's always a hint")
    shown += hint.length()
    expect 0.0 < hint.length() < 3000.0 and shown < way_back_and_out + 400.0
    for pose in hint.poses[1..] { expect trail.step_to(pose) }
  }
}
