// The parts of the panel that are about growing: which season it is, and going on to the next.
import icons { Icon }
import ./record { GrowthRecord }
import ../begin_again
import ../book
import ../game
import ../growth
import ../resuming
import ../rules/tangle { Draft }
import ../saving
import ../visits

// These are the old hunters' names for a red deer as he gets older.
table rank(season: Int) -> Str {
  1    => "Brockets"
  2    => "Spayads"
  3    => "Staggards"
  4    => "Stags"
  5    => "Harts"
  6    => "Royals"
  7    => "Imperials"
  else => "Monarchs"
}

pub fn title(season: Int) -> Text { "Season {season} · {rank(season)}" }

// It's offered from any season, once the newest has been solved.
pub view NextSeason() {
  live is_the_way_on = game.season == game.newest_season and game.phase != :locked

  if game.newest_phase is not :free | :solved { return }

  <button class="next" class.primary={@is_the_way_on} on.click={growth.grow()}>
    <Icon name={icons.sprout}/>"Grow the next season"
  </button>
}

pub view PlayAgain() {
  <button
    class="next"
    class.primary={game.season < game.newest_season}
    on.click={visits.play_again()}
  >
    <Icon name={icons.repeat}/>"Play again"
  </button>
}

pub view FullGrown() {
  <div class="onward">
    <PlayAgain/>
    if book.best_in(game.season) is not none {
      <button class="next" on.click={visits.show_best()}>"See your best"</button>
    }
  </div>
  <button class="next" on.click={growth.grow()}><Icon name={icons.sprout}/>"Search again"</button>
  <button class="primary next" on.click={await begin_again.ask_for_new_pair()}>
    <Icon name={icons.leaf}/>"Begin with young stags"
  </button>
}

pub view Growing() {
  if growth.has_failed {
    <p role="alert">"The search for a tangle couldn't be loaded. Check your connection."</p>
    <button class="next" on.click={try_again()}>"Try again"</button>
  } else {
    <p class="faint searching"><span class="spinner"></span>"Making sure that there's a way out"</p>
  }
}

// If the next season's search isn't the one that failed, it was the one for young stags.
fn try_again() {
  if growth.upcoming is :unavailable { growth.grow() } else { begin_again.start_new_pair() }
}

pub view Unsaved() {
  <div class="alert warning unsaved" role="alert">
    <p>
      "Your play in this tab isn't being saved."
      if saving.season_in_save is some(season) { " Another tab has saved season {season}." }
    </p>
    if saving.season_in_save is some(season) {
      <button on.click={resuming.resume()}>"Go to season {season}"</button>
    }
  </div>
}

pub view BestsLeftOut() {
  live seasons = book.left_out.map(season => "season {season}").join(" and ")

  <p class="alert warning unsaved" role="alert">
    "Your best in {@seasons} can't be saved, since this browser has no room. It will last until you reload or leave."
  </p>
}

pub view Footer(draft: Draft) {
  <footer>
    if game.newest_draft is some(newest) { <GrowthRecord draft={newest}/> }
    <p class="faint">
      "{draft.loose.tines.size + draft.fixed.tines.size - 2} tines"
      if draft.season == game.newest_season {
        ", and about {draft.easing} mm of easing to get them past each other"
      }
    </p>
    <button class="small" on.click={await begin_again.ask_for_new_pair()}>"New stags"</button>
  </footer>
}
