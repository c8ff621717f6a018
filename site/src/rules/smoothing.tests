import ./helpers { bar_and_box, in_the_box }
import ./pair { skin }

fn boxed_in() -> Route {
  Route.starting_at(bar_and_box, in_the_box, skin) else panic("the bar fits in the box")
}

// The largest change from one step to the next.
fn worst_jerk(poses: [Pose]) -> F64 {
  var worst = 0.0
  for i in 2..poses.size {
    worst = max(worst, poses[i - 1].distance_to(poses[i - 2].toward(poses[i], 0.5)))
  }

  worst
}

test "going straight arrives exactly, or doesn't move at all" {
  var route = boxed_in()
  expect not route.go_straight_to(Pose { x: 0, y: -3000, turn: 0 })
  expect route.poses == [in_the_box]
  expect route.go_straight_to(Pose { x: 13, y: -7, turn: 9001 })
  expect route.end() == Pose { x: 13, y: -7, turn: 9001 }
}

test "smoothing takes the corners off a zigzag" {
  var route = boxed_in()
  expect route.go_straight_to(Pose { x: 0, y: 0, turn: 9000 })
  for i in 1..=12 {
    expect route.go_straight_to(Pose {
      x: if i % 2 == 0 { 100 } else { -100 },
      y: i * -150,
      turn: 9000,
    })
  }

  expect worst_jerk(route.poses) > 40.0
  expect worst_jerk(smoothed(route).poses) < 12.0
}

test "a route of one pose is smooth already" { expect smoothed(boxed_in()).poses == [in_the_box] }
