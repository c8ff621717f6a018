import ../rules/helpers { rod }
import ../rules/pair { Pair, skin }
import ../rules/pose { Pose }

// A peg in a yard, which is fenced by four far posts and has a wall up its middle.
const yard = Pair {
  fixed: [(-9000, -9000), (9000, -9000), (-9000, 9000), (9000, 9000)].map(at => rod(at, at))
    + [rod((0, -2000), (0, 2000))],
  loose: [rod((0, 0), (0, 10))],
}

fn trail_through(pair: Pair, stops: [Pose]) -> Route {
  var trail = Route.starting_at(pair, stops[0], skin) else panic("it starts in the clear")
  for stop in stops[1..] { expect trail.go_straight_to(stop) }
  trail
}

fn walk(stops: [(Int, Int)]) -> Route {
  trail_through(yard, stops.map(((x, y)) => Pose { x, y, turn: 0 }))
}

test "the way back is straight if nothing is in between, however wide the wriggles were" {
  way = way_back(walk([(200, 0), (3000, 900), (3000, -900), (1000, 0)]), 0)
  expect way.poses == List.filled_by(101, i => Pose { x: 1000 - 8 * i, y: 0, turn: 0 })
}

// The shortest way round the wall's end is about 2,250.
test "the way back goes round a wall, and leaves out any wandering on either side" (
  before: List<(u8, i8)>,
  after: List<(u8, i8)>,
) {
  stops: List<(Int, Int)> = [(200, 1000)]
    + before[..min(before.size, 4)].map(((x, y)) => (200 + 6 * Int(x), 12 * Int(y)))
    + [(900, 2900), (-900, 2900)]
    + after[..min(after.size, 4)].map(((x, y)) => (-200 - 6 * Int(x), 12 * Int(y)))
    + [(-200, 1000)]
  trail = walk(stops)
  way = way_back(trail, 0)
  expect way.start() == trail.end() and way.end() == trail.start() and way.length() < 3000.0
}

test "the way back from right round the wall undoes the twist, and leaves out the rattling" {
  corners = [(900, 2900), (-900, 2900), (-900, -2900), (900, -2900), (900, 0)]
  var stops: List<Pose> = [Pose { x: 900, y: 0, turn: 0 }]
  for i, (x, y) in corners {
    stop = Pose { x, y, turn: (i + 1) * 7200 }
    for _ in 0..20 { stops += [stop, Pose { ..stop, x: x + 200 }] }
  }

  trail = trail_through(yard, stops)
  way = way_back(trail, 0)
  expect way.end() == trail.start() and way.length() < 20_000.0 and trail.length() > 50_000.0
}

// The bar is locked while it pokes between two pegs, and upright it only does that from the middle.
test "the way back doesn't take a short cut that would free the antlers" {
  gate = Pair {
    fixed: [rod((0, -2000), (0, -2000)), rod((0, 2000), (0, 2000))],
    loose: [rod((-700, 0), (700, 0))],
  }

  (x, tilt) = each((100, 600), (300, 3000))
  stops = [(x, -tilt), (0, -tilt), (0, tilt), (x, tilt)]
  trail =
    trail_through(gate, stops.map(((across, lean)) => Pose { x: across, y: 0, turn: 9000 + lean }))
  expect gate.is_free(Pose { x, y: 0, turn: 9000 })

  way = way_back(trail, 0)
  expect way.end() == trail.start() and not way.poses.any(pose => gate.is_free(pose))
  expect way.length() < trail.length()
}
