// An escape that the book can keep, with the tries that were given up before it.
import json
import ./packed { Packed, packed_text }
import ./puzzle { Puzzle }
import ./score { Score }
import ../rules/tangle { Draft }

pub type Best { pub readonly puzzle: Puzzle, pub readonly score: Score }
  // It's a real escape, and the figures are its own.
  claim @puzzle.is_free() and @puzzle.score() == @score

pub fn Best.of(puzzle: Puzzle) -> Best? {
  claim (result is not none) == puzzle.is_free()
  claim if result is some(best) { best.puzzle == puzzle }

  Best { score: try puzzle.score(), puzzle }
}

// It's none unless the text has a clear escape from this season of these stags. No figure is saved,
// so none is taken on trust.
pub fn Best.read(text: Str, newest: Draft, season: Int) -> Best? {
  claim if result is some(best) { best.season() == season and best.is_for(newest) }
  claim if result is some(best) { newest.escape.first() == best.puzzle.trail.start() }

  tries = try (try json.try_decode<Packed>(text)).tries(newest)
  if tries.draft.season != season { return none }
  Best.of(try Puzzle.resumed(tries.draft, is_solved: true, tries: tries))
}

pub fn Best.text(self) -> Text { packed_text(@puzzle.tries()) }

pub fn Best.season(self) -> Int { @puzzle.tangle.draft.season }
pub fn Best.is_for(self, newest: Draft) -> Bool { @puzzle.tangle.draft.is_season_of(newest) }

// Whether it should take the place of what its season has now.
pub fn Best.improves_on(self, earlier: read Best?) -> Bool {
  claim if earlier is some(best) and result {
    @score != best.score
      and @score.stars >= best.score.stars
      and (@score.stars > best.score.stars or @score.travel < best.score.travel)
  }

  if earlier is some(best) { @score.beats(best.score) } else { true }
}

// On a tie it's the first.
pub fn better_of(first: read Best?, second: read Best?) -> read Best? {
  claim result == first or result == second
  claim if first is some(best) { not best.improves_on(result) }
  claim if second is some(best) { not best.improves_on(result) }

  if second is some(best) and best.improves_on(first) { second } else { first }
}
