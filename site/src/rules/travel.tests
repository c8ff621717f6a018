import ./helpers { bar_and_box, box_draft, in_the_box }
import ./pair { skin }
import ./tangle { Tangle }

fn travel_through(poses: [Pose]) -> Int {
  var route = Route.starting_at(bar_and_box, in_the_box, skin) else panic("the bar fits")
  for pose in poses { expect route.go_straight_to(pose, stride: 11.0) }
  Odometer.along(route, bar_and_box.loose[0].tip).millimeters()
}

test "travel is the tip's whole path, to the nearest millimeter" {
  expect travel_through([]) == 0
  expect travel_through([Pose { x: 0, y: 100, turn: 0 }, in_the_box]) == 20
  expect travel_through([Pose { x: 0, y: 104, turn: 0 }]) == 10
  expect travel_through([Pose { x: 0, y: 105, turn: 0 }]) == 11

  // A quarter of a circle whose radius is 70 mm.
  expect travel_through([Pose { x: 0, y: 0, turn: 9000 }]) == 110
}

// The bar is free once its middle is 1,764 above the box's, and the next step of 10 ends at 1,770.
test "nothing counts after the antlers are first free, even if they lock again" {
  (upright, outside) = (Pose { x: 0, y: 0, turn: 9000 }, Pose { x: 0, y: -1770, turn: 9000 })
  expect travel_through([upright, outside]) == 287
  expect travel_through([upright, outside, Pose { ..outside, y: -3000 }]) == 287
  expect travel_through([upright, outside, upright, outside]) == 287
}

// This escape goes up by 10 mm at a time, so it's first free after 180 mm, and ends after 200.
test "par is the same measure of the page's own escape" {
  expect Tangle.of(box_draft())?.par() == 290
}
