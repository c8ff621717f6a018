// What's kept when the browser is short of room.
import test_tabs { BrowserTab, css, role, wait }
import ./play/best { escape_of }
import ./player {
  BoxSearches, drag_by, fill_storage, free_the_bar, hold_key, is_playing, open_with, pick_season,
  pose_of, reload, save_best, saved_draft, season, stars_of, travel_of,
}
import ./rules/helpers { season_after }
import ./rules/pose { at_rest }
import ./rules/tangle { Draft }
import ./searches { Searches }

with test_tabs, Searches = BoxSearches {}

fn is_told(tab: BrowserTab, number: Int) -> Bool {
  tab.texts(css("aside [role=alert]"))
    .any(text => text.starts_with("Your best in season {number} can't be saved"))
}

// A try that waits this many steps where the antlers lock.
fn idle(draft: Draft, steps: Int) -> Tries {
  Tries { draft, abandoned: [], trail: List.filled(steps, at_rest) }
}

test "an earlier season's best packs the newest's tries to make room, but never drops them" {
  set_time_limit(3m)
  is_long = each(true, false)
  tab = open_with(season(3))
  if is_long {
    for y in [900.0, -900.0, 900.0, -900.0] { drag_by(tab, 0.0, y) }
    for _ in 0..2 { hold_key(tab, "q", 1s) }
  }

  drag_by(tab, 0.0, 100.0)
  (place, travel) = (pose_of(tab), travel_of(tab))
  pick_season(tab, 1)
  fill_storage(tab, room: 200)
  tab.click("Play again")
  free_the_bar(tab)
  expect stars_of(tab) == [3, 1, 0] and is_told(tab, 1) != is_long

  reload(tab)
  expect stars_of(tab) == [if is_long { 3 } else { 1 }, 1, 0]
  pick_season(tab, 3)
  expect is_playing(tab, 3) and pose_of(tab) == place and travel_of(tab) == travel
}

test "a best that doesn't fit leaves the saved one, and is saved once there's room" {
  set_time_limit(3m)
  tab = open_with(season(2))
  save_best(tab, 1, 450)
  saved = tab.stored(:local, "best/1")
  fill_storage(tab, room: 100)
  pick_season(tab, 1)
  tab.click("Play again")
  free_the_bar(tab)
  expect is_told(tab, 1) and tab.stored(:local, "best/1") == saved

  tab.store(:local, "filler", none)
  pick_season(tab, 2)
  free_the_bar(tab)
  expect tab.count(role(:alert)) == 0
  reload(tab)
  expect stars_of(tab) == [3, 3]
}

test "a hint is remembered though the try has outgrown its room" {
  set_time_limit(2m)
  tab = open_with(season(2))
  tab.store(:local, "tries", packed_text(idle(season(2), 2)))
  fill_storage(tab, room: 100)
  hold_key(tab, "down", 1s)
  tab.click("Hint")
  reload(tab)
  expect pose_of(tab) == at_rest and tab.is_enabled("Start over")
  free_the_bar(tab)
  expect travel_of(tab)[0] == "★☆☆"
}

// It's some 2,500 characters longer than the season before.
fn expect_long_season() {
  fourth = season_after(season(3))
  escape = List.filled(100, at_rest) + fourth.escape
  Searches.next_season.answer_next(:found(Draft { ..fourth, escape }))
}

// The third season is solved, and its tries are gone. The first's best has a long try in it.
fn with_long_best(is_given_up: Bool) -> BrowserTab {
  expect_long_season()
  tab = open_with(season(3))
  var tries = escape_of(300, draft: season(1)).puzzle.tries()
  waiting = List.filled(2000, at_rest)
  if is_given_up { tries.abandoned.push(waiting) } else { tries.trail = waiting + tries.trail }
  tab.store(:local, "best/1", packed_text(tries))
  save_best(tab, 2, 300)
  free_the_bar(tab)
  tab.store(:local, "tries", none)
  tab
}

test "a season takes the room of the tries on a best's map, and only then of a best" {
  set_time_limit(3m)
  is_given_up = each(true, false)
  tab = with_long_best(is_given_up)
  fill_storage(tab)
  tab.click("Grow the next season")
  wait(1s)
  expect saved_draft(tab).season == 4 and is_told(tab, 1) != is_given_up
  reload(tab)
  expect stars_of(tab) == [if is_given_up { 3 } else { 1 }, 3, 3, 0]
}

test "a browser that refuses every write keeps its bests, and the player is told of a new one" {
  set_time_limit(2m)
  tab = open_with(season(2))
  save_best(tab, 1, 300)
  tab.set_storage_full(true)
  free_the_bar(tab)
  expect is_told(tab, 2) and not is_told(tab, 1) and stars_of(tab) == [3, 3]
  reload(tab)
  expect stars_of(tab) == [3, 0]
}
