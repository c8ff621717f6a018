// Picking a season from the book, and playing it again.
import test_tabs { BrowserTab, css, role, wait }
import ./play/packed { packed_text, read_tries }
import ./play/saved { Tries }
import ./player {
  BoxSearches, reload, drag_by, free_the_bar, is_playing, map_of, open_box, open_with, pick_season,
  pose_of, save_best, saved_draft, screen_without_moves, season, stars_of, travel_of, verdict_of,
}
import ./rules/antler { Tine }
import ./rules/helpers { box_draft, season_after }
import ./rules/pose { Pose, at_rest }
import ./views/outline { outline }

with test_tabs, Searches = BoxSearches {}

fn repeat(tab: BrowserTab, detour: F64 = 0.0, is_hinted: Bool = false) {
  tab.click("Play again")
  expect pose_of(tab) == at_rest and travel_of(tab)[0] == "0 mm"
  if is_hinted { tab.click("Hint") }
  if detour != 0.0 {
    drag_by(tab, 0.0, detour)
    drag_by(tab, 0.0, -detour)
  }

  free_the_bar(tab)
}

test "an earlier season has its own tines and its best's map, and the newest is as it was left" {
  set_time_limit(3m)
  tab = open_box()
  drag_by(tab, 0.0, 900.0)
  drag_by(tab, 0.0, -900.0)
  free_the_bar(tab)
  (map, end) = (map_of(tab), pose_of(tab))
  tab.click("Grow the next season")
  wait(1s)
  drag_by(tab, 0.0, -900.0)
  tab.click("Start over")
  drag_by(tab, -50.0, 0.0)
  (place, travel) = (pose_of(tab), travel_of(tab))

  tab.press_in("Season 1", "enter")
  wait(300ms)
  expect tab.texts(css(".season")) == ["Season 1 · Brockets"] and tab.is_focused("Season 1")
  expect tab.attribute(css(".fixed .old-tines .bone"), "d") == outline(box_draft().fixed.limbs())
  expect tab.attribute(css(".fixed .new-tines .bone"), "d") == ""
  expect map_of(tab) == map and pose_of(tab) == end and tab.count(role(:alert)) == 0
  expect not tab.is_visible("Grow the next season")

  repeat(tab)
  expect stars_of(tab) == [3, 0] and verdict_of(tab) == "A new best!"
  expect saved_draft(tab) == season_after(box_draft())

  pick_season(tab, 2)
  expect is_playing(tab, 2) and pose_of(tab) == place and travel_of(tab) == travel
  free_the_bar(tab)
  expect tab.count(css(".map .visited")) == 2 and tab.count(css(".map .marker")) == 1
}

test "a repeat that's no better leaves the best, and its replay, as they were" {
  set_time_limit(3m)
  tab = open_with(season(2))
  pick_season(tab, 1)
  repeat(tab, detour: 850.0)
  best = map_of(tab)
  expect best.travel[0] == "★★☆" and verdict_of(tab) == "A new best!"
  for is_hinted in [false, true] {
    repeat(tab, detour: if is_hinted { 0.0 } else { 900.0 }, is_hinted: is_hinted)
    expect travel_of(tab)[0] == if is_hinted { "★☆☆" } else { "★★☆" }
    expect verdict_of(tab) == "Your best is still ★★☆ in {best.travel[1]}."
      and stars_of(tab) == [2, 0]
  }

  pick_season(tab, 1)
  expect map_of(tab) == best
}

test "after a hinted success, a repeat whose hint was in a try that's given up earns three stars" {
  set_time_limit(2m)
  tab = open_box()
  tab.click("Hint")
  free_the_bar(tab)
  expect stars_of(tab) == [1]
  tab.click("Play again")
  tab.click("Hint")
  drag_by(tab, 0.0, 300.0)
  tab.click("Start over")
  free_the_bar(tab)
  expect stars_of(tab) == [3] and verdict_of(tab) == "A new best!"
  expect saved_draft(tab) == box_draft() and tab.is_visible("Grow the next season")

  // The newest season now comes back with the better of its two successes.
  pick_season(tab, 1)
  expect travel_of(tab)[0] == "★★★"
}

test "picking another season gives up a repeat and its hint, and picking the same one doesn't" {
  set_time_limit(2m)
  tab = open_with(season(3))
  save_best(tab, 1, 300)
  pick_season(tab, 1)
  tab.click("Play again")
  drag_by(tab, 0.0, 300.0)
  tab.click("Hint")
  pick_season(tab, 1)
  expect pose_of(tab) != at_rest and tab.count(css(".ghost-antler")) == 1

  pick_season(tab, 3)
  expect is_playing(tab, 3) and pose_of(tab) == at_rest and tab.count(css(".ghost-antler")) == 0
  pick_season(tab, 1)
  expect travel_of(tab) == ["★★★", "300 mm", "290 mm"] and tab.count(css(".knob")) == 0
}

test "a repeat shows its own season's best, if it has one, and a first try shows none" {
  set_time_limit(2m)
  tab = open_with(season(3))
  save_best(tab, 1, 500)
  expect tab.count(css(".to-beat")) == 0
  pick_season(tab, 2)
  tab.click("Play again")
  expect tab.count(css(".to-beat")) == 0
  save_best(tab, 2, 300)
  expect tab.texts(css(".to-beat")) == ["Your best is ★★★ in 300 mm."]

  pick_season(tab, 1)
  tab.click("Play again")
  tab.click("Hint")
  reload(tab)
  expect tab.texts(css(".to-beat")) == ["Your best is ★★☆ in 500 mm."]
  expect tab.has_text(css(".offer"), "one star")
  tab.click("Start over")
  expect tab.has_text(css(".offer"), "Three")
}

test "the book works at full growth, and the last season can be played again" {
  set_time_limit(2m)
  Searches.next_season.answer_next(:full_grown)
  tab = open_with(season(3), is_solved: true)
  pick_season(tab, 2)
  expect tab.has_text(role(:status), "no best") and stars_of(tab) == [1, 1, 1]
  pick_season(tab, 3)
  expect tab.has_text(role(:status), "full growth") and not tab.is_visible("See your best")
  repeat(tab)
  map = map_of(tab)
  pick_season(tab, 3)
  expect tab.has_text(role(:status), "full growth") and stars_of(tab) == [1, 1, 3]
  tab.click("See your best")
  wait(300ms)
  expect map_of(tab) == map
}

test "a season that's found during a visit waits in the book" {
  set_time_limit(2m)
  Searches.next_season.answer_next(:unavailable)
  tab = open_with(season(2), is_solved: true)
  Searches.is_slow = true
  tab.click("Try again")
  tab.click("Season 1")
  tab.click("Play again")
  tab.click("Hint")
  Searches.is_slow = false
  wait(1s)
  expect stars_of(tab) == [1, 1, 0] and tab.texts(css(".season")) == ["Season 1 · Brockets"]
  expect tab.count(css(".ghost-antler")) == 1
  pick_season(tab, 3)
  expect is_playing(tab, 3)
}

test "a season isn't offered without a comfortable escape from a real tangle" {
  // Until season 2, there's only the floor of the box.
  var draft = season(2)
  draft.fixed.tines[0].season = 2
  draft.fixed.tines.push(Tine { season: 1, limbs: [draft.fixed.tines[0].limbs[2]] })
  tab = open_with(draft)
  pick_season(tab, 1)
  expect tab.has_text(role(:alert), "season 1") and not tab.is_visible("Play again")
}

test "a reload keeps a repeat's place, its hint and its outcome, and the newest season's place" {
  set_time_limit(3m)
  tab = open_with(season(4))
  save_best(tab, 2, 300)
  tab.key_down("down")
  wait(300ms)
  tab.key_up("down")
  wait(50ms)
  (place, travel) = (pose_of(tab), travel_of(tab))
  pick_season(tab, 2)
  for step in 0..4 {
    match step {
      1 => tab.click("Play again")
      2 => {
        tab.click("Hint")
        drag_by(tab, 0.0, -200.0)
      }
      3 => free_the_bar(tab)
      else => {}
    }

    before = (screen_without_moves(tab), pose_of(tab))
    reload(tab)
    expect (tab.screen(), pose_of(tab)) == before
  }

  expect travel_of(tab)[0] == "★☆☆" and stars_of(tab) == [1, 3, 1, 0]
  pick_season(tab, 4)
  expect place != at_rest and pose_of(tab) == place and travel_of(tab) == travel
  reload(tab)
  expect is_playing(tab, 4) and pose_of(tab) == place
}

test "a repeat of the newest season outlasts a reload, and the next can be grown from it" {
  set_time_limit(2m)
  tab = open_with(season(4))
  free_the_bar(tab)
  tab.click("Play again")
  drag_by(tab, 0.0, 200.0)
  place = pose_of(tab)
  if each(false, true) { tab.store(:local, "tries", none) }
  reload(tab)
  expect is_playing(tab, 4) and pose_of(tab) == place and stars_of(tab) == [1, 1, 1, 3]

  tab.click("Grow the next season")
  wait(1s)
  reload(tab)
  expect is_playing(tab, 5) and pose_of(tab) == at_rest and stars_of(tab) == [1, 1, 1, 3, 0]
}

test "a saved repeat that jumps a wall begins again where the antlers lock" {
  tab = open_with(season(2))
  pick_season(tab, 1)
  trail = [at_rest, Pose { x: 0, y: 1200, turn: 0 }]
  tries = Packed.of(Tries { draft: season(1), abandoned: [], trail })
  tab.store(:session, "visit", json.encode(SavedVisit { tries, is_repeat: true, is_free: false }))
  reload(tab)
  expect tab.texts(css(".season")) == ["Season 1 · Brockets"] and tab.is_disabled("Start over")
}

test "a best that's spoiled while it's on show is gone after a reload" {
  set_time_limit(2m)
  tab = open_with(season(3))
  pick_season(tab, 2)
  repeat(tab)
  var tries = read_tries(tab.stored(:local, "best/2") else "", season(3)) else panic("it's saved")
  tries.trail.insert(1, Pose { x: 0, y: 1200, turn: 0 })
  tab.store(:local, "best/2", packed_text(tries))
  reload(tab)
  expect stars_of(tab) == [1, 1, 0] and tab.has_text(role(:status), "no best")
  expect tab.count(css(".map")) == 0 and tab.is_visible("Play again")
}
