// What the page keeps of a player's tries when it's reloaded.
import json
import test_tabs { BrowserTab, css, role, wait }
import ./player {
  BoxSearches, NoMoreSeasons, drag_by, fill_storage, free_the_bar, grow, hold_key, is_playing,
  map_of, open_box, open_with, pair_104_after, pose_of, reload, saved_draft, screen_without_moves,
  season, solve_pair_104, stars_of,
}
import ./play/saved { Tries }
import ./rules/helpers { box_draft, pair_104_draft, season_after, with_idle_tines }
import ./rules/pose { Pose, at_rest }
import ./rules/tangle { Draft }
import ./searches { Searches }

with test_tabs, Searches = BoxSearches {}

test "a reload keeps the antler where it came to rest, and the tries for the map" {
  set_time_limit(2m)
  tab = open_box()
  drag_by(tab, 0.0, 2000.0)
  tab.click("Start over")
  drag_by(tab, 0.0, -150.0)
  wait(2s)
  resting = pose_of(tab)
  reload(tab)
  expect resting != at_rest and pose_of(tab) == resting and is_playing(tab, 1)

  free_the_bar(tab)
  expect tab.count(css(".map .marker")) == 1 and tab.count(css(".map .visited")) == 2
  tab.click("Dead end 1")
  expect pose_of(tab).y is 915..=936
  tab.type("Position in the replay", "0")
  expect pose_of(tab) == at_rest
}

test "a reload after a success shows the same map, and waits for Grow the next season" {
  set_time_limit(2m)
  tab = open_box()
  drag_by(tab, 0.0, 2000.0)
  drag_by(tab, 0.0, -930.0)
  free_the_bar(tab)
  (map, end) = (map_of(tab), pose_of(tab))
  expect map.figures[0] == "1"
  for _ in 0..2 {
    reload(tab)
    expect tab.texts(css(".season")) == ["Season 1 · Brockets"]
    expect tab.attribute(css(".stage"), "aria-label") == "Two stags whose antlers are free"
    expect tab.texts(role(:status)) == ["Free! Both stags are much obliged."]
    expect map_of(tab) == map and pose_of(tab) == end
  }

  tab.type("Position in the replay", "0")
  expect pose_of(tab) == at_rest
  tab.click("Replay")
  wait(8s)
  expect pose_of(tab) == end

  tab.click("Grow the next season")
  wait(1s)
  reload(tab)
  expect is_playing(tab, 2) and pose_of(tab) == at_rest and tab.is_disabled("Start over")
  free_the_bar(tab)
  expect tab.count(css(".map .visited")) == 1 and tab.count(css(".map .marker")) == 0
}

type Play = slide | twist | start_over

test "whatever has been played, a reload shows just what was there before it" {
  set_time_limit(5m)
  plays = [
    each(Play.slide, Play.twist),
    each(Play.slide, Play.twist, Play.start_over),
    Play.start_over,
  ]
  tab = open_box()
  var tries = 1
  for play in plays {
    match play {
      :slide => drag_by(tab, -100.0, 500.0)
      :twist => hold_key(tab, "q", 200ms)
      :start_over => if tab.is_enabled("Start over") {
        tab.click("Start over")
        tries += 1
      }
    }

    wait(500ms)
    before = (screen_without_moves(tab), pose_of(tab))
    reload(tab)
    expect (tab.screen(), pose_of(tab)) == before
  }

  free_the_bar(tab)
  (screen, pose) = (tab.screen(), pose_of(tab))
  reload(tab)
  expect tab.screen() == screen
    and pose_of(tab) == pose
    and tab.count(css(".map .visited")) == tries
}

fn saved_tries(tab: BrowserTab) -> Tries {
  json.try_decode<Tries>(tab.stored(:local, "tries") else "") else panic("no tries are saved")
}

test "a reload just as the antler stops doesn't lose the move" {
  tab = open_box()
  tab.key_down("down")
  wait(500ms)
  tab.key_up("down")
  wait(50ms)
  resting = pose_of(tab)
  reload(tab)
  expect resting.y > 300 and pose_of(tab) == resting
}

// The floor is at 1000, so the bar is clear of it at 1200.
test "a try that jumps a wall, or can't be read, is dropped without the season" {
  set_time_limit(2m)
  tab = open_with(season(3))
  drag_by(tab, 0.0, 500.0)
  wait(1s)
  var tries = saved_tries(tab)
  tries.trail.push(Pose { x: 0, y: 1200, turn: 0 })
  text = json.encode(tries)
  tab.store(:local, "tries", each(text, text.replace("1200", "1e99"), text[..text.size - 9], "[]"))
  reload(tab)
  expect is_playing(tab, 3) and pose_of(tab) == at_rest and tab.is_disabled("Start over")
}

test "a season that can't be read is replaced without a question, and its book is emptied"
    with Searches = NoMoreSeasons {} {
  set_time_limit(6m)
  tab = solve_pair_104(pair_104_after(pair_104_draft()))
  grow(tab)
  expect is_playing(tab, 2) and tab.stored(:local, "best/1") is not none
  text = tab.stored(:local, "antlers") else ""
  tab.store(:local, "antlers", text[..text.size - 20])
  Searches.first_season.answer_next(:found(pair_104_draft()))
  reload(tab)
  expect tab.count(css("dialog")) == 0 and is_playing(tab, 1) and stars_of(tab) == [0]
  expect not tab.stored_keys(:local).any(key => key.starts_with("best/"))
}

test "a save that has no tries opens at the start, or goes on if it was solved" {
  is_solved = each(false, true)
  tab = open_with(season(3), is_solved: is_solved)
  expect is_playing(tab, if is_solved { 4 } else { 3 }) and pose_of(tab) == at_rest
}

test "a success and its best are kept when there's no room for its try as well" {
  set_time_limit(2m)
  tab = open_with(season(3))
  drag_by(tab, 0.0, 100.0)
  wait(1s)
  fill_storage(tab)
  free_the_bar(tab)
  expect tab.count(css(".map")) == 1 and tab.stored(:local, "tries") == ""
  reload(tab)
  expect is_playing(tab, 4) and pose_of(tab) == at_rest and stars_of(tab) == [1, 1, 3, 0]
}

test "a new season is saved though last season's tries have taken the room" {
  set_time_limit(2m)

  // This escape waits at the start, which makes it some 2,000 characters longer.
  fourth = season_after(season(3))
  Searches.next_season.answer_next(:found(Draft {
    ..fourth,
    escape: List.filled(100, at_rest) + fourth.escape,
  }))

  tab = open_with(season(3))
  free_the_bar(tab)
  fill_storage(tab)
  tab.click("Grow the next season")
  wait(1s)
  expect is_playing(tab, 4) and not tab.screen().contains("couldn't be saved")
}

test "a season that can't be saved at all says so" {
  set_time_limit(2m)
  tab = open_with(season(3))
  free_the_bar(tab)
  tab.set_storage_full(true)
  tab.click("Grow the next season")
  wait(1s)
  expect saved_draft(tab).season == 3 and tab.screen().contains("couldn't be saved")
}

// These would be passed over if they were grown now. One is no harder than the season before, and
// the other is a bar that can be slid straight out of its box.
test "a saved tangle still opens, though it's one that wouldn't be offered" {
  upright = Draft { ..box_draft(), season: 2, escape: box_draft().escape[45..] }
  draft = each(with_idle_tines(box_draft()), upright)
  tab = open_with(draft)
  expect is_playing(tab, 2) and saved_draft(tab) == draft
}
