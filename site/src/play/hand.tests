import ../rules/pose { at_rest }

// Where the tests expect the knob to be, while the antlers are as they lock.
pub const knob_place = Vector { x: -650.0, y: -3550.0 }

fn place(x: F64, y: F64) -> Vector { Vector { x, y } }

test "one finger asks for a slide, from wherever it took hold" {
  var hand = Hand()
  hand.press(1, place(100.0, 100.0), at_rest, false)
  hand.move(1, place(400.0, 50.0))
  hand.move(2, place(9000.0, 9000.0))
  expect hand.push(at_rest) == Push { slide: place(300.0, -50.0), pivot: place(100.0, 100.0) }
  expect hand.push(Pose { x: 300, y: -50, turn: 0 }).slide == Vector {}
}

test "the knob asks for a twist about the hinge" {
  var hand = Hand()
  hand.press(1, hinge + place(0.0, -3000.0), at_rest, true)
  hand.move(1, hinge + place(-500.0, -500.0))
  push = hand.push(at_rest)
  expect push.twist.to_degrees().is_near(-45.0, 0.001)
    and push.slide == Vector {}
    and push.pivot == hinge
}

test "two fingers twist about the place between them, and lifting one moves nothing" {
  var hand = Hand()
  hand.press(1, place(-100.0, 0.0), at_rest, false)
  hand.press(2, place(100.0, 0.0), at_rest, false)
  hand.press(3, place(900.0, 900.0), at_rest, false)
  hand.move(1, place(-100.0, -100.0))
  hand.move(2, place(100.0, 100.0))
  expect hand.push(at_rest).twist.to_degrees().is_near(45.0, 0.001)

  hand.lift(2, at_rest)
  expect hand.push(at_rest).slide == Vector {} and hand.push(at_rest).twist == 0.0
  hand.lift(1, at_rest)
  expect not hand.is_holding()
}
