// Saves the newest season and the player's place. Every tab shares the one saved season.
import storage
import ./book
import ./game
import ./play/saved { Saved }
import ./play/stake { Stake }
import ./room
import ./visits

live slot = storage.slot("antlers", Saved {})
pub live last_saved = @slot.value
pub live season_in_save = @last_saved.draft?.season

// A tab that was frozen hasn't heard what the others have saved.
pub fn read_again() { @slot.read_again() }

// What this tab last loaded or tried to save.
pub var own = Saved {}

pub fn note_loaded(saved: Saved) { @own = saved }

// True if another tab's game is saved in place of this one's, so that a reload would go to that. A
// visit to a season that the saved stags share isn't behind.
pub live is_unsaved = @own.draft is not none
  and @last_saved != @own
  and not (game.purpose is not none
    and game.tangle is some(tangle)
    and @last_saved.has_solved(tangle.draft))

// The one save that younger antlers may replace, and why. An agreement has all that Begin again's
// question counted.
pub type GivenUp = nothing | agreed(Stake) | unplayable(Saved)

pub var given_up = GivenUp.nothing

pub fn give_up(save: GivenUp) { @given_up = save }

// An empty save is never worth keeping.
fn GivenUp.saved(self) -> Saved {
  match self {
    :nothing => Saved {}
    :agreed(stake) => stake.saved
    :unplayable(saved) => saved
  }
}

// Saves a new season of the same stags, or its success.
pub fn save_season(is_solved: Bool) {
  @own = Saved { draft: game.newest_draft, is_solved }
  finish_saving(write_season())
}

// Saves young stags in place of whichever were given up. The old book goes with those, before
// anything else is made to give up its room.
pub fn replace_stags_and_book() {
  @own = Saved { draft: game.newest_draft }
  has_room = write_season()
  if @slot.value == @own { book.erase() }
  finish_saving(has_room)
}

// Returns false if the browser has no room.
fn write_season() -> Bool {
  (newer, replaceable) = (@own, @given_up.saved())
  @slot.change(it => it.update(newer, replaceable))
  not @slot.has_failed or @slot.value != newer
}

// Finds room for the season if that's needed, and then saves the tries and bests that go with it.
fn finish_saving(has_room: Bool) {
  if not has_room { room.make_for_season(() => write_season()) }
  if @slot.value == @own and not @slot.has_failed { @given_up = :nothing }
  save_tries()
  book.save_unsaved()
}

// A tab only saves tries at the season that's saved.
fn save_tries() {
  read_again()
  if @slot.value != @own { return }
  room.write_tries(game.stags?.newest.tries() else return)
}

// A visit leaves the newest season's tries alone, since another tab may be adding to them.
fn save_place() {
  if game.purpose is none { save_tries() } else { visits.save() }
}

pub fn note_move() {
  if not save_at_rest.running { read_again() }
  save_at_rest()
}

// All of the tries are written each time, which is too slow to do at every step.
pub action save_at_rest() {
  restart if running

  await sleep(game.rest_time)
  save_place()
}

pub fn save_without_waiting() {
  if save_at_rest.running {
    save_at_rest.stop()
    save_place()
  }
}

// A tab that's left may be closed, or have its timers put off until after another tab has moved.
task save_on_leaving {
  loop {
    await Window.wait_for(["blur", "pagehide"])
    save_without_waiting()
  }
}
