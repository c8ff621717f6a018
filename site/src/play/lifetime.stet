// One pair of stags through their seasons: the newest, and any that the player has gone back to.
// The page keeps one of these, so its claims hold whatever a handler does.
import ./moves { Moves }
import ./puzzle { Puzzle }
import ./way_back { way_back }
import ../rules/pose { Pose }
import ../rules/route { Route }
import ../rules/tangle { Draft }

// A season is looked at, with its best if it has one, or played again, which may set a new best.
pub type Purpose = look | repeat | new_best

pub data Visit { puzzle: Puzzle, purpose: Purpose }

pub type Lifetime {
  pub readonly newest: Puzzle,
  pub readonly visit: Visit? = none,
  moves: Moves = Moves(),             // Those of the try that's shown, since it was put on show.
  pub readonly glide: Route? = none,  // What's left of the way back, while a move is taken back.
}
  // A visit has its season's tines, and none of the later ones.
  claim if @visit is some(visit) { visit.puzzle.tangle.draft.is_season_of(@newest.tangle.draft) }
  // Nothing that's done on a visit touches the newest season.
  claim every method except [in_play, prepare, grow] {
    old @visit is none or @newest == old @newest
  }
  // The newest antlers only ever change by growing a season.
  claim every method except [in_play] {
    @newest.tangle == old @newest.tangle or @newest.tangle.follows(old @newest.tangle)
  }
  claim @moves.are_on(@shown().trail)
  claim if @glide is some(way) { @shown().trail.leads_into(way) }
  // Nothing turns a glide aside or cuts it short, but another Back, starting over or leaving.
  claim every method except [in_play, go_back, start_over, go_to, grow] {
    old @glide is none or @destination() == old @destination()
  }
  // The moves only change as they're made, taken back or forgotten.
  claim every method except [in_play, steer, end_move, go_back, start_over, go_to, grow] {
    @moves == old @moves
  }
  // Only a new try has less travel, or is without the hint.
  claim every method except [in_play, start_over, go_to, grow] {
    @shown().travel() >= old @shown().travel()
      and (@shown().is_hinted or not old @shown().is_hinted)
  }

pub fn Lifetime.new(newest: Puzzle) -> Lifetime { Lifetime { newest } }

pub fn Lifetime.shown(self) -> read Puzzle { @in_play() }

// All play acts on this puzzle. The claims above have to leave out a method that lends a place, but
// they cover the methods that write to it, and only those here can.
fn Lifetime.in_play(self) -> edit Puzzle {
  if edit @visit is some(visit) { visit.puzzle } else { @newest }
}

// Where the antler is, or will be once it has finished gliding.
spec fn Lifetime.destination(self) -> Pose { @glide?.end() else @shown().trail.end() }

// Going to none goes back to the newest season. Returns false for a visit to other antlers.
pub fn Lifetime.go_to(edit self, visit: Visit?) -> Bool {
  claim @newest == old @newest and @visit == if result { visit } else { old @visit }
  claim if result { @has_forgotten_moves() }

  if visit is some(wanted) and not wanted.is_of(@newest) { return false }
  (@visit, @moves, @glide) = (visit, Moves(), none)
  true
}

spec fn Lifetime.has_forgotten_moves(self) -> Bool { @glide is none and @last_move_began() is none }

fn Visit.is_of(self, newest: Puzzle) -> Bool {
  @puzzle.tangle.draft.is_season_of(newest.tangle.draft)
}

pub fn Lifetime.note_new_best(edit self) {
  if edit @visit is some(visit) { visit.purpose = :new_best }
}

// Returns false if the antler didn't take the way.
pub fn Lifetime.steer(edit self, take way: Route) -> Bool {
  claim if old @glide is not none { not result and self == old self }

  // Travel only grows in a frame that leaves the antler somewhere else.
  claim @shown().travel() == old @shown().travel()
    or @shown().trail.end() != old @shown().trail.end()

  // A move begins where the antler was before its first step.
  claim if result and old @moves.under_way is none {
    @moves.under_way is some(began) and @shown().trail.poses[began] == old @shown().trail.end()
  }

  claim @moves.ended == old @moves.ended
  claim if not result or old @moves.under_way is not none { @moves == old @moves }

  if @glide is not none { return false }
  edit puzzle = @in_play()
  if not puzzle.trail.leads_into(way) or way.end() == way.start() { return false }
  @moves.begin(puzzle.trail)
  puzzle.follow(edit way, way.poses.size - 1)
  true
}

pub fn Lifetime.end_move(edit self) { @moves.end(@shown().trail) }

// It's none if there's no move to take back.
pub fn Lifetime.last_move_began(self) -> Pose? {
  @shown().trail.poses[try @moves.last(@shown().trail)]
}

// Sets out for where the last move began, in place of any glide that's under way.
pub fn Lifetime.go_back(edit self) {
  claim @destination() == (old @last_move_began() else old @destination())
  claim @shown() == old @shown()

  // It takes back just the last move, and leaves the others in order.
  spec made = old @moves.counted(@shown().trail)
  claim @moves.under_way is none and @moves.ended == made[..max(made.size - 1, 0)]
  claim if old @last_move_began() is not none and @shown().trail.is_never_free() {
    @glide is some(way) and way.is_never_free()
  }

  began = @moves.take_last(@shown().trail) else return
  @glide = way_back(@shown().trail, began)
}

// Goes on with Back's glide, until about this much of it is left.
pub fn Lifetime.glide_on(edit self, left: F64) {
  claim if left <= 0.0 { @glide is none }

  // A glide isn't a hint.
  claim @shown().is_hinted == old @shown().is_hinted

  var way = @glide.take() else return
  @in_play().follow(edit way, way.steps_until(left))
  if way.poses.size > 1 { @glide = way }
}

pub fn Lifetime.step_back(edit self) {
  if @glide is none { @in_play().step_back() }
}

pub fn Lifetime.start_over(edit self) {
  claim @has_forgotten_moves()

  @in_play().start_over()
  (@moves, @glide) = (Moves(), none)
}

pub fn Lifetime.take_hint(edit self) -> Route { @in_play().take_hint() }

// These two act on the newest, since a search may end during a visit.
pub fn Lifetime.prepare(edit self, draft: Draft) -> Bool {
  claim @newest.tries() == old @newest.tries()

  @newest.prepare(draft)
}

pub fn Lifetime.grow(edit self) -> Bool {
  has_grown = @newest.grow()
  if @visit is some(visit) and not visit.is_of(@newest) { @visit = none }
  if @visit is none { (@moves, @glide) = (Moves(), none) }
  has_grown
}
