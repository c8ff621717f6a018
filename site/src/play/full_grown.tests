// Plays on real antlers, whose tips are thin enough for one careless step to jump them.
import random
import ./hand { Hand, knob_place }
import ./puzzle { Puzzle, push_once }
import ./push { Push, contacts }
import ./saved { Tries }
import ./way_back { way_back }
import ../rules/helpers { full_grown_draft, measured_room, measured_room_between }
import ../rules/pair { skin }
import ../rules/pose { Pose, hinge }
import ../rules/route { Route }
import ../rules/vector { Vector }

fn full_grown() -> Puzzle {
  Puzzle.resumed(full_grown_draft()) else panic("the search checked its escape")
}

fn follow(edit puzzle: Puzzle, poses: [Pose]) {
  for pose in poses { expect puzzle.go_straight_to(pose) }
}

// Takes hold, by the knob or not, and throws the pointer to somewhere far off in a single move.
fn flick(edit puzzle: Puzzle, edit rng: random.Rng) {
  var hand = Hand()
  hand.press(1, knob_place, puzzle.trail.end(), rng.chance(0.5))
  hand.move(1, Vector.toward(rng.float() * 6.3) * 50_000.0)
  for _ in 0..12 {
    if puzzle.is_free() or not push_once(edit puzzle, hand.push(puzzle.trail.end())) { return }
  }
}

// Goes some of the way out, and then flails about.
fn lost(seed: Int) -> Puzzle {
  var puzzle = full_grown(), rng = random.new(seed)
  follow(edit puzzle, full_grown_draft().escape[1..1 + rng.below(90)])
  for _ in 0..8 { flick(edit puzzle, edit rng) }
  puzzle
}

fn follow_hints_out(edit puzzle: Puzzle) {
  for _ in 0..12 {
    hint = puzzle.take_hint()
    expect hint.start() == puzzle.trail.end()
    follow(edit puzzle, hint.poses[1..])
    if puzzle.is_free() { return }
  }

  panic("the hints went round in circles")
}

test "no flick of the pointer takes a tine through another" {
  set_time_limit(2m)
  var puzzle = full_grown(), rng = random.new(1), touches = 0
  pair = puzzle.trail.pair
  follow(edit puzzle, full_grown_draft().escape[1..each(1, 30, 60)])
  first = puzzle.trail.poses.size
  for _ in 0..12 {
    flick(edit puzzle, edit rng)
    if not contacts(pair, puzzle.trail.end()).is_empty() { touches += 1 }
  }

  poses = puzzle.trail.poses
  expect poses.size - first > 30 and touches > 6
  for i in first..poses.size {
    expect measured_room_between(pair, poses[i - 1], poses[i]) > 0.0
  }
}

test "a long step is refused if it jumps a tine, though it lands in the clear" {
  set_time_limit(2m)
  draft = full_grown_draft()
  pair = draft.pair()
  var jumps = 0
  for from in draft.escape[..90] {
    for (across, down) in [(200, 0), (-200, 0), (0, 200), (0, -200)] {
      to = Pose { ..from, x: from.x + across, y: from.y + down }
      if not pair.allows(to, to, skin) or measured_room_between(pair, from, to) > 0.0 { continue }
      jumps += 1
      expect Route.through(pair, [from, to], skin) is none
    }
  }

  expect jumps > 5
}

test "hints lead out from wherever a player gets lost, and their ghost touches nothing" {
  set_time_limit(2m)
  var puzzle = lost(each(1, 2, 3, 4))
  hint = puzzle.take_hint()
  for i in 0..=40 {
    ghost = puzzle.ghost_pose(hint, F64(i) / 40.0) else panic("the hint is for these antlers")
    expect measured_room(puzzle.trail.pair, ghost) > 0.0
  }

  follow_hints_out(edit puzzle)
}

test "a hint doesn't act out the player's rattling about in a dead end" {
  set_time_limit(2m)
  var puzzle = lost(each(1, 2, 3, 4))
  poses = copy puzzle.trail.poses
  for _ in 0..100 {
    follow(edit puzzle, [poses[poses.size - 2], poses[poses.size - 1]])
  }

  expect puzzle.take_hint().length() < 2500.0
}

test "the replay of a messy escape is direct and even, and touches nothing" {
  set_time_limit(3m)
  var puzzle = lost(each(1, 2))
  follow_hints_out(edit puzzle)
  review = puzzle.review()
  expect review.escape.length() < puzzle.tangle.escape.length() * 1.2
  expect review.escape.length() < puzzle.trail.length() * 0.8

  stride = review.escape.length() / 200.0
  var last = puzzle.tangle.escape.start()
  for i in 1..=200 {
    pose = puzzle.shown_pose(review, F64(i) / 200.0, none)
    expect last.distance_to(pose) < stride + 2.0 and measured_room(puzzle.trail.pair, pose) > 0.0
    last = pose
  }

  expect last == puzzle.trail.end()
}

test "twisting the wrong way until it jams is the one dead end of an otherwise clean escape" {
  set_time_limit(3m)
  is_mistaken = each(false, true)
  var puzzle = full_grown(), jammed = List<Pose>()
  if is_mistaken {
    while push_once(edit puzzle, Push { twist: 1.0, pivot: puzzle.trail.end().locate(hinge) }) {}
    jammed.push(puzzle.trail.end())
    puzzle.start_over()
  }

  follow(edit puzzle, full_grown_draft().escape[1..])
  review = puzzle.review()
  expect review.dead_ends.size == jammed.size
  for i, pose in jammed {
    expect puzzle.shown_pose(review, 1.0, i).distance_to(pose) < 20.0
    expect not contacts(puzzle.trail.pair, pose).is_empty()
  }
}

test "a try on real antlers is resumed, unless one of its steps jumps a tine" {
  set_time_limit(2m)
  (draft, puzzle) = (full_grown_draft(), lost(1))
  tries = puzzle.tries()
  expect Puzzle.resumed(draft, tries: tries) == puzzle

  pair = draft.pair()
  at = draft.escape.find_where(from => {
    to = Pose { ..from, y: from.y + 200 }
    pair.allows(to, to, skin) and measured_room_between(pair, from, to) < 0.0
  }) else panic("there's a tine to jump")

  jump = draft.escape[..=at] + [Pose { ..draft.escape[at], y: draft.escape[at].y + 200 }]
  expect Puzzle.resumed(draft, tries: Tries { ..tries, trail: jump }) == full_grown()
}

test "the way back from being lost is shorter than the way in, is smooth, and touches nothing" {
  set_time_limit(3m)
  trail = lost(each(1, 3, 4, 11)).trail
  way = way_back(trail, 0)
  expect way.end() == trail.start() and way.length() < trail.length() * 0.75
  expect Route.through(trail.pair, way.poses, skin) == way
  for i in 1..way.poses.size {
    expect way.poses[i - 1].distance_to(way.poses[i]) < 10.0
    if i % 4 == 0 { expect measured_room(trail.pair, way.poses[i]) > 0.0 }
  }
}
