// Searches for new tangles: the first of young stags, and each later season's, a season ahead.
import ./game
import ./rules/tangle { Draft }
import ./saving
import ./searches { Searches }

// The next season is searched for while this one is being played.
pub type Upcoming = searching | ready | full_grown | unavailable

pub var upcoming = Upcoming.searching

// True if the search that the player is waiting for couldn't be started, as when its script didn't
// load.
pub var has_failed = false

// This tab is going on to other stags.
pub fn stop() {
  grow.stop()
  search_ahead.stop()
  (@upcoming, @has_failed) = (:searching, false)
}

// It's none if the search has failed.
pub fn find_first_season() -> Draft? {
  if await Searches.first_season() is :found(draft) { return draft }
  @has_failed = true
  none
}

pub action search_ahead() {
  restart if running

  last = game.newest_draft else return
  @upcoming = :searching
  match await Searches.next_season(last) {
    :found(draft) => {
      if not game.prepare(draft) { panic("the search keeps the rules of growth") }
      @upcoming = :ready
    }
    :full_grown => @upcoming = :full_grown
    else => @upcoming = :unavailable
  }
}

// Goes on to the next season, once it has been found. The search is random, so one that gave up is
// worth making again.
pub action grow() {
  skip if running

  game.end_visit()
  if @upcoming is :unavailable or game.newest_phase == :full_grown { search_ahead() }
  game.set_newest_phase(:growing)
  @has_failed = false
  await until @upcoming is not :searching
  match @upcoming {
    :ready => if game.take_up_prepared() {
      saving.save_season(is_solved: false)
      game.offer()
      search_ahead()
    }
    :full_grown => game.set_newest_phase(:full_grown)
    else => @has_failed = true
  }
}
