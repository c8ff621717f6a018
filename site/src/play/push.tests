import ../rules/helpers { bar_and_box, in_the_box, measured_room }
import ../rules/pair { skin }

fn trail_from(start: Pose) -> Route {
  Route.starting_at(bar_and_box, start, skin) else panic("the bar fits in the box")
}

// Keeps pulling the bar's center toward a place, until it stops.
fn pull(edit trail: Route, x: F64, y: F64) {
  for _ in 0..500 {
    if not step(edit trail, Push { slide: Vector { x, y } - trail.end().center() }) { return }
  }

  panic("the bar never came to rest")
}

test "a pull in the open arrives" {
  var trail = trail_from(in_the_box)
  pull(edit trail, 100.0, -500.0)
  expect (trail.end().center() - Vector { x: 100.0, y: -500.0 }).length() < 2.0
  expect contacts(bar_and_box, trail.end()).is_empty()
}

// The floor is at 1000, and it and the bar are each 30 thick on a side.
test "a pull through the floor slips along it, and stops in the corner" {
  var trail = trail_from(in_the_box)
  pull(edit trail, 150.0, 1500.0)
  expect trail.end().y is 929..=936 and trail.end().x is 125..=150
  pull(edit trail, 90_000.0, 90_000.0)
  expect trail.end().x is 229..=236 and trail.end().y is 929..=936 and trail.end().turn == 0
}

test "a twist against a wall pushes the antler off it" {
  var trail = trail_from(Pose { x: 0, y: 930, turn: 0 })
  for _ in 0..40 {
    expect step(edit trail, Push { twist: 1.0, pivot: trail.end().center() })
  }

  expect trail.end().degrees() > 25.0 and trail.end().y < 650

  [contact] = contacts(bar_and_box, trail.end())[..] else panic("one end is on the floor")
  expect contact.x > 500.0 and contact.y.is_near(970.0, 12.0)
}

test "no flurry of pushes takes the bar through a wall" (pushes: List<(i16, i16, i8)>) {
  var trail = trail_from(in_the_box)
  for (x, y, twist) in pushes[..min(pushes.size, 8)] {
    for _ in 0..25 {
      push = Push {
        slide: Vector { x: F64(x), y: F64(y) },
        twist: F64(twist),
        pivot: trail.end().center(),
      }

      if not step(edit trail, push) { break }
    }

    expect measured_room(bar_and_box, trail.end()) > 0.0
  }
}
