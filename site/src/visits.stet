// Going back to a season in the book, and playing it again.
import json { Json }
import worker
import ./book
import ./game
import ./play/lifetime { Visit }
import ./play/packed { Packed }
import ./play/puzzle { Puzzle }
import ./play/score { Score }
import ./rules/tangle { Draft }
import ./saving
import ./searches { Searches }
import ./store

// The season that was picked last, if no comfortable escape was found for it.
pub var unopened: Int? = none

pub fn stop_opening() {
  open.stop()
  @unopened = none
}

pub fn pick(season: Int) {
  stop_opening()
  if season == game.season and game.phase is :locked | :parting { return }
  if season < game.newest_season {
    open(:best(season))
  } else if game.newest_phase is :free | :solved {
    open(:newest)
  } else {
    game.go_to(none)
  }
}

pub fn show_best() { open(:best(game.season)) }

type Wanted = newest | best(season: Int) | repeat(saved: SavedVisit)

pub action open(wanted: Wanted) {
  restart if running

  match wanted {
    :newest => await show_newest()
    :best(season) => await look_at(season)
    :repeat(saved) => {
      newest = game.newest_draft else return
      found = await worker.run(() => reopened(saved, newest)) else reopened(saved, newest)
      game.go_to(found.map(puzzle => Visit { puzzle, purpose: :repeat }))
    }
  }
}

// It comes back with its own success, unless that has been bettered since.
fn show_newest() {
  await book.check(game.newest_season)
  if book.best_in(game.newest_season) is some(best) and is_bettered_by(best.score) {
    game.go_to(Visit { puzzle: best.puzzle, purpose: :look })
  } else {
    game.go_to(none)
  }
}

fn look_at(season: Int) {
  await book.check(season)
  if book.best_in(season) is some(best) {
    game.go_to(Visit { puzzle: best.puzzle, purpose: :look })
  } else if season == game.newest_season {
    game.go_to(none)
  } else if await without_best(season) is some(puzzle) {
    game.go_to(Visit { puzzle, purpose: :look })
  } else {
    @unopened = season
  }
}

fn is_bettered_by(score: Score) -> Bool {
  if game.stags?.newest.score() is some(own) { score.beats(own) } else { true }
}

// The search finds the escape that it found then. Failing that, the newest season's will serve.
fn without_best(season: Int) -> Puzzle? {
  draft = try game.newest_draft?.in_season(season)
  if await Searches.escape_from(draft) is :found(own) and Puzzle.resumed(own) is some(puzzle) {
    return puzzle
  }

  Puzzle.resumed(draft)
}

pub fn play_again() {
  if game.phase is :free | :solved | :full_grown and game.puzzle is some(puzzle) {
    game.go_to(Visit { puzzle: puzzle.afresh(), purpose: :repeat })
  }
}

// A best is read from the book again, so for that the tries only say which antlers were on show.
data SavedVisit { tries: Packed, is_repeat: Bool, is_free: Bool }
SavedVisit is Json { is_saved = true }

pub fn save() {
  if game.stags?.visit is some(visit) {
    is_repeat = visit.purpose == :repeat
    tries = if is_repeat { visit.puzzle.tries() } else { visit.puzzle.afresh().tries() }
    saved = SavedVisit { tries: Packed.of(tries), is_repeat, is_free: visit.puzzle.is_free() }
    if store.set(:visit, json.encode(saved)) { return }
  }

  _ = store.set(:visit, none)
}

// Goes back to this tab's visit, if it was to a solved season of these stags.
pub fn resume() -> Bool {
  if json.try_decode<SavedVisit>(store.get(:visit)) is some(saved)
      and game.newest_draft is some(newest)
      and saved.tries.tries(newest) is some(tries)
      and saving.own.has_solved(tries.draft) {
    open(if saved.is_repeat { :repeat(saved) } else { :best(tries.draft.season) })
    return true
  }

  save()
  false
}

fn reopened(saved: SavedVisit, newest: Draft) -> Puzzle? {
  tries = try saved.tries.tries(newest)
  Puzzle.resumed(tries.draft, is_solved: saved.is_free, tries: tries)
}
