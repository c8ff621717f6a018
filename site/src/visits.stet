// Going back to a season in the book, and playing it again.
import ./book
import ./game
import ./play/lifetime { Visit }
import ./play/puzzle { Puzzle }
import ./play/score { Score }
import ./searches { Searches }

// The season that was picked last, if no comfortable escape was found for it.
pub var unopened: Int? = none

pub fn pick(season: Int) {
  open.stop()
  @unopened = none
  if season == game.season and game.phase is :locked | :parting { return }
  if season == game.newest_season and game.newest_phase is not :free | :solved {
    game.go_to(none)
  } else {
    open(season, wants_best: season < game.newest_season)
  }
}

pub fn show_best() { open(game.season, wants_best: true) }

// The newest season comes back with its own success, unless that has been bettered since.
pub action open(season: Int, wants_best: Bool) {
  restart if running

  await book.check(season)
  best = book.best_in(season)
  if best is some(found) and (wants_best or is_bettered_by(found.score)) {
    game.go_to(Visit { puzzle: found.puzzle, purpose: :look })
  } else if season == game.newest_season {
    game.go_to(none)
  } else if await without_best(season) is some(puzzle) {
    game.go_to(Visit { puzzle, purpose: :look })
  } else {
    @unopened = season
  }
}

fn is_bettered_by(score: Score) -> Bool {
  if game.stags?.newest.score() is some(own) { score.beats(own) } else { true }
}

// The search finds the escape that it found then. Failing that, the newest season's will serve.
fn without_best(season: Int) -> Puzzle? {
  draft = try game.newest_draft?.in_season(season)
  if await Searches.escape_from(draft) is :found(own) and Puzzle.resumed(own) is some(puzzle) {
    return puzzle
  }

  Puzzle.resumed(draft)
}

pub fn play_again() {
  if game.phase is :free | :solved | :full_grown and game.puzzle is some(puzzle) {
    game.go_to(Visit { puzzle: puzzle.afresh(), purpose: :repeat })
  }
}
