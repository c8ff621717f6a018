// The best escape from each season. Every tab adds to the same saved book.
import json
import storage
import worker
import ./game
import ./play/best { Best }
import ./play/packed { Packed, packed_text }
import ./play/saved { Tries }
import ./play/score { Score, stars_for_solved }
import ./play/stake { Stake }
import ./rules/tangle { Draft }
import ./store { Cut }

// What was saved for a season, and the best that it turned out to be for the saved antlers.
data Entry { text: Text, newest: Draft, best: Best? }

var entries = Map<Int, Entry>()

// The bests that this tab has made, and that the browser doesn't hold.
var unsaved = Map<Int, Best>()

live other_tabs = storage.watch(store.best_prefix, on.outside_change: check_all())

// The stars of each of this tab's seasons, which are none while its saved best is being checked.
pub live stars = List.filled_by(max(game.newest_season, 0), i => stars_in(i + 1))
pub live total = if @stars.has(none) { none } else { some(@stars.sum(count => count else 0)) }

// The seasons whose bests belong in the saved book, but didn't fit.
pub live left_out =
  @unsaved.keys().filter(season => @unsaved.get(season) is some(best) and belongs(best)).sorted()

fn belongs(best: Best) -> Bool { game.last_saved.has_solved(best.puzzle.tangle.draft) }

pub fn is_checked(season: Int) -> Bool {
  @entries.has(season) or season > game.last_saved.last_solved()
}

pub fn best_in(season: Int) -> Best? {
  newest = try game.newest_draft
  saved = if @entries.get(season)?.best is some(best) and best.is_for(newest) { best } else { none }
  if @unsaved.get(season) is some(best) and best.improves_on(saved) { best } else { saved }
}

fn stars_in(season: Int) -> Int? {
  if not is_checked(season) { return none }
  score = best_in(season)?.score
  if score is none and season > game.own.last_solved() { 0 } else { stars_for_solved(score) }
}

// The saved stags and their book at this very moment, with any best of theirs that didn't fit.
pub fn stake() -> Stake {
  game.read_save_again()
  var bests = List<Score?>()
  for season in 1..=game.last_saved.last_solved() {
    saved = saved_best(season)
    is_left_out = @unsaved.get(season) is some(best) and belongs(best) and best.improves_on(saved)
    bests.push(if is_left_out { @unsaved.get(season)?.score } else { saved?.score })
  }

  Stake { saved: game.last_saved, bests }
}

// The same, without holding up the page for the bests that haven't been checked yet.
pub fn checked_stake() -> Stake {
  game.read_save_again()
  check_all()
  await until not check_all.running
  stake()
}

// The book waits its turn, since checking every step of a full one takes seconds.
task check_once_playing {
  run while game.newest_draft is not none
  restart on game.last_saved

  check_all()
}

action check_all() {
  restart if running

  last_solved = game.last_saved.last_solved()
  @entries.retain((season, _) => season <= last_solved)
  for season in reverse 1..=last_solved { await check(season) }
}

// Reads a season's saved best again, if that or the antlers have changed.
pub fn check(season: Int) {
  while unread(season) is some((text, newest)) {
    best = if text == "" {
      none
    } else {
      await worker.run(() => Best.read(text, newest, season)) else Best.read(text, newest, season)
    }

    // Something else may have been saved meanwhile.
    if unread(season) == (text, newest) { @entries[season] = Entry { text, newest, best } }
  }
}

fn unread(season: Int) -> (Text, Draft)? {
  if season > game.last_saved.last_solved() { return none }
  (text, newest) = (store.get(:best(season)), try game.last_saved.draft)
  is_read = @entries.get(season) is some(entry)
    and entry.text == text
    and entry.newest.shares_tines(newest, season)
  if is_read { none } else { (text, newest) }
}

// The best that's saved at this very moment. It has nearly always been checked already.
fn saved_best(season: Int) -> Best? {
  if unread(season) is some((text, newest)) {
    @entries[season] = Entry { best: Best.read(text, newest, season), text, newest }
  }

  @entries.get(season)?.best
}

// Returns true if the escape is a new best.
pub fn enter(escape: Best) -> Bool {
  season = escape.season()
  game.read_save_again()
  _ = saved_best(season)
  if not escape.improves_on(best_in(season)) { return false }
  @unsaved[season] = escape
  save_unsaved()
  true
}

// A success that was reloaded may be from before there was a book.
pub action enter_once_checked(escape: Best) {
  restart if running

  await check(escape.season())
  _ = enter(escape)
}

fn save(best: Best) {
  // It's only written over a worse one, and only in the book of the saved stags.
  claim before write(_, _) {
    last saved_best returned earlier and best.improves_on(earlier)
  }

  claim before write(_, _) { last belongs(best) returned true }

  season = best.season()
  newest = game.last_saved.draft else return
  if not belongs(best) { return }
  if best.improves_on(saved_best(season)) {
    text = write(season, best.text()) else write(season, trimmed(best.text())) else return
    @entries[season] = Entry { text, newest, best }
  }

  @unsaved.swap_remove(season)
}

// Returns the text if it fitted. The newest season's tries are packed to make room, and give up
// their place only to a best from that same season.
fn write(season: Int, text: Str) -> Text? {
  if store.set(:best(season), text) { return text }
  var cuts = List<Cut>()
  if json.try_decode<Tries>(store.get(:tries)) is some(tries) {
    cuts.push(Cut { key: :tries, rest: packed_text(tries) })
  }

  if season == game.last_saved.season() { cuts.push(Cut { key: :tries }) }
  if store.make_room(cuts, () => store.set(:best(season), text)) { text } else { none }
}

// The same best, without the tries that were given up before it.
fn trimmed(text: Str) -> Text {
  json.try_decode<Packed>(text).map(packed => json.encode(packed.without_abandoned())) else text
}

// What the book can give up for a season that won't fit: the tries on its maps, and then whole
// bests, the longest first. This tab holds on to them, and saves them again if it can.
pub fn offer_room() -> List<Cut> {
  seasons = store.seasons_with_bests().sorted_by(season => -trimmed(store.get(:best(season))).size)
  for season in seasons {
    if saved_best(season) is some(best) and best.improves_on(@unsaved.get(season)) {
      @unsaved[season] = best
    }
  }

  seasons.map(season => Cut { key: :best(season), rest: trimmed(store.get(:best(season))) })
    + seasons.map(season => Cut { key: :best(season) })
}

pub fn save_unsaved() {
  for best in @unsaved.values() { save(best) }
}

// This tab is going on to other stags.
pub fn close() {
  enter_once_checked.stop()
  @unsaved = Map()
}

pub fn erase() {
  for season in store.seasons_with_bests() { _ = store.set(:best(season), none) }
  @entries = Map()
}
