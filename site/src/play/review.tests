import ../rules/helpers { bar_and_box, in_the_box }
import ../rules/pair { skin }
import ../rules/route { degrees_twisted }

const upright = Pose { x: 0, y: 0, turn: 9000 }
const outside = Pose { x: 0, y: -2000, turn: 9000 }
const on_the_floor = Pose { x: 0, y: 900, turn: 0 }
const at_the_wall = Pose { x: 900, y: 0, turn: 9000 }

fn trail_by(stops: [Pose]) -> Route {
  var trail = Route.starting_at(bar_and_box, in_the_box, skin) else panic("the bar fits in the box")
  for stop in stops { expect trail.go_straight_to(stop, stride: 30.0) }
  trail
}

fn review_of(trail: Route, abandoned: [Route]) -> Review {
  freed = trail.poses.find_where(pose => bar_and_box.is_free(pose)) else panic("it gets out")
  Review.of(trail, freed, abandoned)
}

fn dead_ends_of(review: Review) -> List<Pose> {
  review.dead_ends.map(dead_end => dead_end.furthest)
}

test "going straight out meets no dead ends" {
  expect review_of(trail_by([upright, outside]), []).dead_ends.is_empty()
}

test "each excursion is a dead end, and the replay leaves them out" {
  review =
    review_of(trail_by([on_the_floor, in_the_box, upright, at_the_wall, upright, outside]), [])
  expect dead_ends_of(review) == [on_the_floor, at_the_wall]
  expect review.escape.poses.all(pose => pose.x.abs() < 250 and pose.y < 250)
  expect degrees_twisted(review.escape.poses) == 90
}

test "a dead end counts once, however often it's visited" {
  trail = trail_by([on_the_floor, in_the_box, on_the_floor, in_the_box, upright, outside])
  expect dead_ends_of(review_of(trail, [])) == [on_the_floor]
}

test "a try that was given up is on the map too" {
  review = review_of(trail_by([upright, outside]), [trail_by([on_the_floor])])
  expect dead_ends_of(review) == [on_the_floor] and review.visited.size == 2
}

// The bar passes within 200 of where it lay under the lid, but on the other side of it.
test "the replay doesn't take a short cut through a wall" {
  under_the_lid = Pose { x: 0, y: -900, turn: 0 }
  stops = [
    under_the_lid,
    in_the_box,
    upright,
    outside,
    Pose { ..outside, turn: 0 },
    Pose { x: 0, y: -1100, turn: 0 },
  ]
  expect degrees_twisted(review_of(trail_by(stops), []).escape.poses) > 120
}
