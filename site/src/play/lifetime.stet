// One pair of stags through their seasons: the newest, and any that the player has gone back to.
// The page keeps one of these, so its claims hold whatever a handler does.
import ./push { Push }
import ./puzzle { Puzzle }
import ../rules/route { Route }
import ../rules/tangle { Draft }

// A season is looked at, with its best if it has one, or played again, which may set a new best.
pub type Purpose = look | repeat | new_best

pub data Visit { puzzle: Puzzle, purpose: Purpose }

pub type Lifetime { pub readonly newest: Puzzle, pub readonly visit: Visit? = none }
  // A visit has its season's tines, and none of the later ones.
  claim if @visit is some(visit) { visit.puzzle.tangle.draft.is_season_of(@newest.tangle.draft) }
  // Nothing that's done on a visit touches the newest season.
  claim every method except [prepare, grow] { old @visit is none or @newest == old @newest }
  // The newest antlers only ever change by growing a season.
  claim every method {
    @newest.tangle == old @newest.tangle or @newest.tangle.follows(old @newest.tangle)
  }

pub fn Lifetime.new(newest: Puzzle) -> Lifetime { Lifetime { newest } }

pub fn Lifetime.shown(self) -> read Puzzle {
  if @visit is some(visit) { visit.puzzle } else { @newest }
}

// Going to none goes back to the newest season. Returns false for a visit to other antlers.
pub fn Lifetime.go_to(edit self, visit: Visit?) -> Bool {
  claim @newest == old @newest and @visit == if result { visit } else { old @visit }

  if visit is some(wanted) and not wanted.is_of(@newest) { return false }
  @visit = visit
  true
}

fn Visit.is_of(self, newest: Puzzle) -> Bool {
  @puzzle.tangle.draft.is_season_of(newest.tangle.draft)
}

pub fn Lifetime.note_new_best(edit self) {
  if edit @visit is some(visit) { visit.purpose = :new_best }
}

// These act on the season that's shown.
pub fn Lifetime.step(edit self, wanted: Push) -> Bool {
  if edit @visit is some(visit) { visit.puzzle.step(wanted) } else { @newest.step(wanted) }
}

pub fn Lifetime.step_back(edit self) {
  if edit @visit is some(visit) { visit.puzzle.step_back() } else { @newest.step_back() }
}

pub fn Lifetime.start_over(edit self) {
  if edit @visit is some(visit) { visit.puzzle.start_over() } else { @newest.start_over() }
}

pub fn Lifetime.take_hint(edit self) -> Route {
  if edit @visit is some(visit) { visit.puzzle.take_hint() } else { @newest.take_hint() }
}

// These two act on the newest, since a search may end during a visit.
pub fn Lifetime.prepare(edit self, draft: Draft) -> Bool {
  claim @newest.tries() == old @newest.tries()

  @newest.prepare(draft)
}

pub fn Lifetime.grow(edit self) -> Bool {
  has_grown = @newest.grow()
  if @visit is some(visit) and not visit.is_of(@newest) { @visit = none }
  has_grown
}
