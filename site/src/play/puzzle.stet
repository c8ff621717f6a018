// A tangle that's being played. The page keeps one of these, and only the functions here can change
// it, so its claims hold whatever a handler does.
import ./guide
import ./review { Review }
import ./saved { Tries }
import ./score { Score }
import ../rules/pair { is_blocked, skin }
import ../rules/pose { Pose, instants }
import ../rules/route { Route, is_never_blocked }
import ../rules/tangle { Draft, Tangle }
import ../rules/travel { Odometer }
import ../rules/vector { Vector }

const parting_distance = 1300.0

pub type Puzzle {
  pub readonly tangle: Tangle,
  pub readonly trail: Route,                 // Every pose of the loose antler in this try.
  pub readonly abandoned: List<Route> = [],  // The earlier tries.
  pub readonly is_hinted: Bool = false,      // Whether a hint has been taken in this try.
  next: Tangle? = none,                      // The next season, once it has been found.
  odometer: Odometer,
}
  // Every try is among the tangle's own antlers, and starts where they lock.
  claim @trail.sets_out_like(@tangle.escape)
  claim every route in @abandoned { route.sets_out_like(@tangle.escape) }
  // The travel is this try's own.
  claim @odometer.has_measured(@trail) and @odometer.tip == @tangle.marked_tip()
  // The antler never jumps. It only moves by adding clear steps to its trail.
  claim every method except [start_over, grow] { @trail.continues(old @trail) }
  // A hint counts until the try is over.
  claim every method except [start_over, grow] { @is_hinted or not old @is_hinted }
  // Travel is never taken off.
  claim every method except [start_over, grow] { @travel() >= old @travel() }
  // The antlers only ever change by growing a season.
  claim if @next is some(next) { next.follows(@tangle) }
  claim every method { @tangle == old @tangle or @tangle.follows(old @tangle) }

// It's none unless the draft is a first season that's fit to offer.
pub fn Puzzle.young(draft: Draft) -> Puzzle? {
  claim if result is some(puzzle) { puzzle.tangle.draft == draft and draft.season == 1 }

  if draft.season != 1 { return none }
  unplayed(try Tangle.of(draft))
}

// What was saved is checked like any other draft, since anything may have written it. The tries are
// dropped unless they're all clear movements of these antlers, and agree about the success.
pub fn Puzzle.resumed(draft: Draft, is_solved: Bool = false, tries: Tries? = none) -> Puzzle? {
  // Nothing about the tries can cost the season.
  claim (result is none) == (Tangle.of(draft) is none)
  claim if result is some(puzzle) {
    puzzle.tangle.draft == draft
      and (is_unplayed(puzzle) or (tries is some(saved) and has_tries(puzzle, saved)))
      and (is_unplayed(puzzle) or puzzle.is_free() == is_solved)
  }

  tangle = try Tangle.of(draft)
  if tries is some(saved)
      and played(tangle, saved) is some(puzzle)
      and puzzle.is_free() == is_solved {
    return puzzle
  }

  unplayed(tangle)
}

spec fn is_unplayed(puzzle: Puzzle) -> Bool {
  puzzle.trail.poses == [puzzle.tangle.escape.start()] and puzzle.abandoned.is_empty()
}

spec fn has_tries(puzzle: Puzzle, tries: Tries) -> Bool {
  puzzle.tangle.draft == tries.draft
    and puzzle.trail.poses == tries.trail
    and puzzle.is_hinted == tries.is_hinted
    and puzzle.abandoned.size == tries.abandoned.size
    and every i, route in puzzle.abandoned { route.poses == tries.abandoned[i] }
}

fn played(tangle: Tangle, tries: Tries) -> Puzzle? {
  claim if result is some(puzzle) { puzzle.tangle == tangle and has_tries(puzzle, tries) }

  if tries.draft != tangle.draft { return none }
  var abandoned = List<Route>()
  for poses in tries.abandoned { abandoned.push(try retraced(tangle, poses)) }
  trail = try retraced(tangle, tries.trail)
  odometer = Odometer.along(trail, tangle.marked_tip())
  Puzzle { tangle, trail, abandoned, is_hinted: tries.is_hinted, odometer }
}

fn retraced(tangle: Tangle, poses: [Pose]) -> Route? {
  claim if result is some(route) { route.sets_out_like(tangle.escape) and route.poses == poses }

  if poses.first() != tangle.escape.start() { return none }
  Route.through(tangle.escape.pair, poses, skin)
}

fn unplayed(tangle: Tangle) -> Puzzle {
  trail = Route.starting_at(tangle.escape.pair, tangle.escape.start(), skin)
    else panic("the escape starts here, with more room")
  Puzzle { odometer: Odometer(tangle.marked_tip()), tangle, trail }
}

pub fn Puzzle.afresh(self) -> Puzzle {
  claim result.tangle == @tangle and is_unplayed(result) and not result.is_hinted

  unplayed(@tangle)
}

pub fn Puzzle.tries(self) -> Tries {
  claim has_tries(self, result)

  Tries {
    draft: @tangle.draft,
    abandoned: @abandoned.map(route => route.poses),
    trail: @trail.poses,
    is_hinted: @is_hinted,
  }
}

pub fn Puzzle.is_free(self) -> Bool { @trail.pair.is_free(@trail.end()) }

// How far the marked tip has gone in this try, in millimeters.
pub fn Puzzle.travel(self) -> Int { @odometer.millimeters() }

// It's none until the antlers are free.
pub fn Puzzle.score(self) -> Score? {
  claim (result is not none) == @is_free()
  claim if result is some(score) {
    score.travel == @travel()
      and (score.stars == 1) == @is_hinted
      and (score.stars == 3) == (not @is_hinted and 2 * @travel() <= 3 * @tangle.par())
  }

  if @is_free() { Score.of(@travel(), @tangle.par(), @is_hinted) } else { none }
}

// Returns false, and stays where it is, if the way isn't clear.
pub fn Puzzle.go_straight_to(edit self, pose: Pose) -> Bool {
  has_moved = @trail.go_straight_to(pose)
  @odometer.catch_up(@trail)
  has_moved
}

// Takes the first steps of a way that has been worked out already, which loses them.
pub fn Puzzle.follow(edit self, edit way: Route, steps: Size) {
  proved require @trail.leads_into(way) and steps < way.poses.size
  claim @trail.leads_into(way) and way.poses == old way.poses[steps..]

  @trail.take_steps(edit way, steps)
  @odometer.catch_up(@trail)
}

// Once they're free, the pale stag steps back from the other, which becomes the end of the trail.
pub fn Puzzle.step_back(edit self) {
  from = @trail.end()
  way_apart = @trail.pair.widest_parting(from)
  direction = if way_apart.x < 0.0 { Vector { x: -1.0 } } else { way_apart }
  _ = @go_straight_to(Pose.at(from.center() + direction * parting_distance, from.radians()))
}

// Where to draw the loose antler when this share of the stepping back has been shown.
pub fn Puzzle.parting_pose(self, share: F64) -> Pose {
  claim @trail.passes(result)

  whole = (@trail.poses.size - 1 - @odometer.steps) * instants
  shown = (share * F64(whole)).round().to_int_clamped(0, whole)
  if shown == whole { return @trail.end() }
  at = @odometer.steps + shown / instants
  @trail.poses[at].during_step(@trail.poses[at + 1], shown % instants)
}

pub fn Puzzle.start_over(edit self) {
  claim @trail.poses == [@tangle.escape.start()] and @abandoned == old @abandoned + [old @trail]
  claim @travel() == 0 and not @is_hinted

  @abandoned.push(replace(edit @trail, unplayed(@tangle).trail))
  (@odometer, @is_hinted) = (Odometer(@odometer.tip), false)
}

// Keeps a draft for the next season. Returns false if it doesn't follow from this one.
pub fn Puzzle.prepare(edit self, draft: Draft) -> Bool {
  claim @tangle == old @tangle
  claim if result { @next is some(next) and next.draft == draft }

  @next = some(@tangle.followed_by(draft) else return false)
  true
}

// Goes on to the season that was prepared. Returns false if there's none.
pub fn Puzzle.grow(edit self) -> Bool {
  claim result == (old @next is not none)
  claim if result {
    old @next == @tangle and @trail.poses.size == 1 and @abandoned.is_empty()
  }

  claim if not result { identical(self, old self) }

  // Last season's escape is no way out of this one, however tight a squeeze is allowed.
  claim if result {
    every route: Route {
      route.pair != @tangle.escape.pair or route.poses != old @tangle.escape.poses
    }
  }

  prove every route: Route { not is_blocked(route.pair, route.poses) } by {
    is_never_blocked(route)
  }

  self = unplayed(@next else return false)
  true
}

pub fn Puzzle.review(self) -> Review {
  claim result.escape.sets_out_like(@tangle.escape) and result.escape.end() == @trail.end()
  claim every dead_end in result.dead_ends {
    any route in @abandoned + [@trail] { route.poses.has(dead_end.furthest) }
  }

  // Where the antlers came free is on the way out, and so is all of the stepping back.
  claim every dead_end in result.dead_ends {
    not @trail.poses[@odometer.steps..].has(dead_end.furthest)
  }

  Review.of(@trail, @odometer.steps, @abandoned)
}

// Where to draw the loose antler. A review of any other tangle is ignored.
pub fn Puzzle.shown_pose(self, review: Review?, progress: F64, inspected: Int?) -> Pose {
  claim @tangle.escape.can_lead_to(result)
  claim if review is none { result == @trail.end() }

  if review is some(shown) and shown.escape.sets_out_like(@trail) {
    return shown.pose_at(progress, inspected)
  }

  @trail.end()
}

// The next few moves from where the antler is, or failing that, the whole escape.
pub fn Puzzle.take_hint(edit self) -> Route {
  claim @is_hinted and @trail == old @trail
  claim result.pair == @tangle.escape.pair
  claim result.start() == @trail.end() or result == @tangle.escape

  @is_hinted = true
  guide.next_moves(@trail, @tangle.escape) else @tangle.escape
}

// Where to draw a hint's ghost. It's none for a hint about other antlers.
pub fn Puzzle.ghost_pose(self, hint: Route, progress: F64) -> Pose? {
  claim (result is not none) == (hint.pair == @tangle.escape.pair)
  claim if result is some(pose) { hint.passes(pose) }

  if hint.pair == @trail.pair { hint.pose_along(progress) } else { none }
}
