// The best escape from each season. Every tab adds to the same saved book.
import storage
import worker
import ./game
import ./play/best { Best, better_of }
import ./play/score { Score, stars_for_solved }
import ./play/stake { Stake }
import ./room
import ./rules/tangle { Draft }
import ./saving
import ./store

// The text that's saved for a season, with the saved antlers that it's to be checked against.
data SavedText { season: Int, text: Text, newest: Draft }

fn SavedText.best(self) -> Best? { Best.read(@text, @newest, @season) }

// A text that has been checked, and the best that it turned out to be.
data Entry { saved: SavedText, best: Best? }

var entries = Map<Int, Entry>()

// The bests that this tab has made, and that the browser doesn't hold.
var unsaved = Map<Int, Best>()

live other_tabs = storage.watch(store.best_prefix, on.outside_change: check_all())

// The stars of each of this tab's seasons, which are none while its saved best is being checked.
pub live stars = List.filled_by(max(game.newest_season, 0), i => stars_in(i + 1))
pub live total = if @stars.has(none) { none } else { some(@stars.sum(count => count else 0)) }

// The seasons whose bests belong in the saved book, but didn't fit.
pub live left_out = @unsaved.keys().filter(season => is_left_out(season)).sorted()

fn is_left_out(season: Int) -> Bool { @unsaved.get(season) is some(best) and belongs(best) }

fn belongs(best: Best) -> Bool { saving.last_saved.has_solved(best.puzzle.tangle.draft) }

pub fn is_checked(season: Int) -> Bool {
  @entries.has(season) or season > saving.last_saved.last_solved()
}

pub fn best_in(season: Int) -> Best? {
  newest = try game.newest_draft
  saved = if @entries.get(season)?.best is some(best) and best.is_for(newest) { best } else { none }
  better_of(saved, @unsaved.get(season))
}

fn stars_in(season: Int) -> Int? {
  if not is_checked(season) { return none }
  score = best_in(season)?.score
  if score is none and season > saving.own.last_solved() { 0 } else { stars_for_solved(score) }
}

// The saved stags and their book at this very moment, with any best of theirs that didn't fit.
pub fn stake() -> Stake {
  saving.read_again()
  var bests = List<Score?>()
  for season in 1..=saving.last_saved.last_solved() {
    saved = read_best(season)
    own = if is_left_out(season) { @unsaved.get(season) } else { none }
    bests.push(better_of(saved, own)?.score)
  }

  Stake { saved: saving.last_saved, bests }
}

// The same, without holding up the page for the bests that haven't been checked yet.
pub fn checked_stake() -> Stake {
  saving.read_again()
  check_all()
  await until not check_all.running
  stake()
}

// The book waits its turn, since checking every step of a full one takes seconds.
task check_once_playing {
  run while game.newest_draft is not none
  restart on saving.last_saved

  check_all()
}

action check_all() {
  restart if running

  last_solved = saving.last_saved.last_solved()
  @entries.retain((season, _) => season <= last_solved)
  for season in reverse 1..=last_solved { await check(season) }
}

// Checks a season's saved best in a worker, if that or the antlers have changed.
pub fn check(season: Int) {
  while unchecked(season) is some(saved) {
    best = if saved.text == "" {
      none
    } else {
      await worker.run(() => saved.best()) else saved.best()
    }

    note_checked(saved, best)
  }
}

// The same at once, which holds up the page. There's nearly always nothing left to check.
fn check_now(season: Int) {
  if unchecked(season) is some(saved) { note_checked(saved, saved.best()) }
}

fn unchecked(season: Int) -> SavedText? {
  if season > saving.last_saved.last_solved() { return none }
  (text, newest) = (store.get(:best(season)), try saving.last_saved.draft)
  has_entry = @entries.get(season)?.saved is some(checked)
    and checked.text == text
    and checked.newest.shares_tines(newest, season)
  if has_entry { none } else { SavedText { season, text, newest } }
}

// Every entry is made here. There's none if something else was saved during the check.
fn note_checked(take saved: SavedText, take best: Best?) {
  if unchecked(saved.season) == saved { @entries[saved.season] = Entry { saved, best } }
}

// Checks the best that's saved at this very moment, and returns it.
fn read_best(season: Int) -> Best? {
  check_now(season)
  @entries.get(season)?.best
}

// Returns true if the escape is a new best.
pub fn enter(escape: Best) -> Bool {
  season = escape.season()

  // Another tab may have saved a better one that this tab hasn't heard of.
  saving.read_again()
  check_now(season)
  if not escape.improves_on(best_in(season)) { return false }
  @unsaved[season] = escape
  save_unsaved()
  true
}

// A success that was reloaded may be from before there was a book.
pub action enter_once_checked(escape: Best) {
  restart if running

  await check(escape.season())
  _ = enter(escape)
}

fn save(best: Best) {
  // It's only written over a worse one, and only in the book of the saved stags.
  claim before room.write_best(_, _) {
    last read_best returned earlier and best.improves_on(earlier)
  }

  claim before room.write_best(_, _) { last belongs(best) returned true }

  season = best.season()
  newest = saving.last_saved.draft else return
  if not belongs(best) { return }
  if best.improves_on(read_best(season)) {
    text = room.write_best(best, is_newest: season == newest.season) else return
    note_checked(SavedText { season, text, newest }, best)
  }

  @unsaved.swap_remove(season)
}

// These seasons' saved bests may be about to give way. This tab saves them again if it can.
pub fn hold_on_to(seasons: [Int]) {
  for season in seasons {
    saved = read_best(season)
    @unsaved[season] = copy (better_of(@unsaved.get(season), saved) else continue)
  }
}

pub fn save_unsaved() {
  for best in @unsaved.values() { save(best) }
}

// This tab is going on to other stags.
pub fn close() {
  enter_once_checked.stop()
  @unsaved = Map()
}

pub fn erase() {
  for season in store.seasons_with_bests() { _ = store.set(:best(season), none) }
  @entries = Map()
}
