// Plays in two tabs, which share one save. What Begin again may erase of another tab's play, once
// it has asked, is in begin_again.tests.
import json
import test_tabs { BrowserTab, css, open_tab, role, wait }
import ./play/saved { Saved }
import ./player {
  BoxSearches, NoMoreSeasons, drag_by, free_the_bar, grow, is_playing, open_box, open_with,
  pair_104_after, pick_season, pose_of, reload, save_best, saved_draft, season, solve_pair_104,
  stars_of, tab_with, travel_of,
}
import ./rules/helpers { pair_104_draft, with_spur }
import ./rules/pose { at_rest }
import ./rules/tangle { Draft }
import ./searches { Searches }

with test_tabs, Searches = BoxSearches {}

fn move(tab: BrowserTab, y: F64) {
  drag_by(tab, 0.0, y)
  wait(500ms)
}

fn is_warned(tab: BrowserTab, saved_season: Int) -> Bool {
  tab.texts(css("[role=alert] p"))
    == ["Your play in this tab isn't being saved. Another tab has saved season {saved_season}."]
}

test "a tab that's behind says so, and stays where it is until its button is pressed" {
  set_time_limit(2m)
  behind = open_box()
  ahead = open_with(season(9))
  move(ahead, 300.0)
  saved_pose = pose_of(ahead)
  ahead.close()

  move(behind, -200.0)
  expect is_warned(behind, 9) and pose_of(behind).y is -215..=-185
  expect behind.texts(css(".season")) == ["Season 1 · Brockets"]
    and saved_draft(behind) == season(9)

  behind.click("Go to season 9")
  wait(1s)
  expect is_playing(behind, 9) and pose_of(behind) == saved_pose

  move(behind, 200.0)
  resting = pose_of(behind)
  reload(behind)
  expect is_playing(behind, 9) and resting != saved_pose and pose_of(behind) == resting
}

test "between tabs on the same unsolved tangle, the last to move is saved" {
  set_time_limit(2m)
  one = open_box()
  other = open_tab("/")
  wait(1s)
  for (mover, y) in [(one, 300.0), (other, -200.0), (one, 200.0)] {
    move(mover, y)
    expect is_playing(one, 1) and is_playing(other, 1)
    visitor = open_tab("/")
    wait(1s)
    expect pose_of(visitor) == pose_of(mover) and pose_of(mover) != at_rest
    visitor.close()
  }
}

test "a move in one tab and a reload of the other clear a hint" with Searches = NoMoreSeasons {} {
  set_time_limit(3m)
  first = open_with(pair_104_draft())
  move(first, 100.0)
  second = open_tab("/")
  wait(1s)
  first.click("Hint")
  expect first.texts(css(".offer")) == ["This try will earn one star, since you've had a hint"]

  second.press("w")
  wait(1s)
  expect pose_of(second) != pose_of(first)
  reload(first)
  expect pose_of(first) == pose_of(second)
  expect first.texts(css(".offer"))
    == ["Three for no hint, and 801 mm or less of travel by the ringed tip"]
}

test "growing a season replaces an unsolved one that another tab grew from the same success"
    with Searches = NoMoreSeasons {} {
  set_time_limit(6m)
  own = pair_104_after(pair_104_draft())
  first = solve_pair_104(own)
  Searches.next_season.answer_next(:found(Draft { ..own, easing: own.easing + 1 }))
  second = open_tab("/")
  wait(1s)
  grow(second)

  // A tine stops this drag short.
  move(second, 100.0)
  expect travel_of(second)[0] == "6 mm" and second.count(css(".contact")) > 0
  second.close()
  expect is_warned(first, 2) and saved_draft(first) != own

  grow(first)
  expect first.count(css("dialog")) == 0 and is_playing(first, 2) and saved_draft(first) == own
  reload(first)
  expect travel_of(first)[0] == "0 mm" and stars_of(first) == [3, 0]
}

// Which antlers are on show, and whether they've been freed.
fn standing(tab: BrowserTab) -> (List<Text>, List<Text>, Bool) {
  (tab.texts(css(".season")), tab.texts(css("footer > p")), tab.count(css(".knob")) == 0)
}

// Another tab may be ahead, have solved these antlers, have grown others, or have begun again. A
// tab that's frozen doesn't hear of that.
test "whatever another tab has saved, a tab is warned just when a reload would take it elsewhere" {
  set_time_limit(5m)
  draft = each(season(3), Draft { ..season(3), easing: 50 }, season(9), season(1))
  (is_solved, is_heard) = (each(false, true), each(false, true))
  tab = open_with(season(3))
  text = json.encode(Saved { draft, is_solved })
  tab.store(:local, "antlers", text, is_heard: is_heard)
  tab.key_down("down")
  wait(100ms)
  was_warned = is_warned(tab, draft.season)
  tab.key_up("down")
  wait(1s)
  expect tab.stored(:local, "antlers") == text and is_warned(tab, draft.season) == was_warned
  has_saved_tries = tab.stored(:local, "tries") is not none

  before = standing(tab)
  reload(tab)
  expect was_warned == (standing(tab) != before) and tab.count(role(:alert)) == 0
  expect has_saved_tries != was_warned
}

test "a tab on its own map can go to the map of a later season" {
  set_time_limit(2m)
  behind = open_box()
  free_the_bar(behind)
  ahead = open_with(season(9))
  move(ahead, 2000.0)
  ahead.click("Start over")
  free_the_bar(ahead)
  figures = ahead.texts(css(".figures dd"))
  expect is_warned(behind, 9) and behind.texts(css(".figures dd")) != figures

  behind.click("Go to season 9")
  wait(1s)
  expect behind.texts(css(".figures dd")) == figures and behind.count(role(:alert)) == 0
  behind.click("Grow the next season")
  wait(1s)
  expect is_playing(behind, 10) and is_warned(ahead, 10)
}

test "going to the save stops a search for this tab's next season" {
  set_time_limit(2m)
  Searches.is_slow = true
  behind = tab_with(season(1), is_solved: true)
  behind.visit("/")
  wait(100ms)
  behind.store(:local, "antlers", json.encode(Saved { draft: season(9) }))
  expect behind.count(css(".searching")) == 1
  behind.click("Go to season 9")
  Searches.is_slow = false
  wait(1s)
  expect is_playing(behind, 9)
}

test "a tab whose save has been cleared says so, until it's solved" {
  set_time_limit(2m)
  tab = open_with(season(3))
  tab.store(:local, "antlers", none)
  expect tab.texts(role(:alert)) == ["Your play in this tab isn't being saved."]
  free_the_bar(tab)
  expect tab.count(role(:alert)) == 0 and saved_draft(tab) == season(3)
}

// The other tab has begun again, or has grown its own third season.
test "a success on other antlers takes the place of an unsolved season, but never of a solved one" {
  set_time_limit(2m)
  draft = each(with_spur(season(1), 1), with_spur(season(3), 3))
  is_solved = each(false, true)
  tab = open_with(season(3))
  tab.store(:local, "antlers", json.encode(Saved { draft, is_solved }))
  free_the_bar(tab)
  expect saved_draft(tab) == if is_solved { draft } else { season(3) }
  expect is_warned(tab, draft.season) == is_solved
}

test "a success in an old tab doesn't replace a later season" {
  set_time_limit(2m)
  old_tab = open_box()
  open_with(season(9)).close()
  free_the_bar(old_tab)
  expect saved_draft(old_tab) == season(9)
  old_tab.click("Grow the next season")
  wait(1s)
  old_tab.reload()
  wait(1s)
  expect is_playing(old_tab, 9)
}

test "an old tab asks before new stags replace a later season" {
  old_tab = open_box()
  open_with(season(9)).close()
  old_tab.click("New stags")
  wait(1s)
  expect saved_draft(old_tab) == season(9)
  expect old_tab.has_text(css("dialog"), "Another tab has reached season 9.")
  old_tab.click("Begin again")
  wait(1s)
  expect is_playing(old_tab, 1)
}

test "Try again in an old tab doesn't replace a later season" {
  Searches.first_season.answer_next(:unavailable)
  old_tab = open_tab("/")
  wait(1s)
  open_with(season(9)).close()
  old_tab.click("Try again")
  wait(1s)
  expect old_tab.count(css(".knob")) == 1 and saved_draft(old_tab) == season(9)
}

test "a tab that's behind names the stars of the saved book" {
  behind = open_box()
  save_best(open_with(season(5)), 4, 300)
  behind.click("New stags")
  expect behind.has_text(css("dialog"), "you'll lose 6 stars.")
}

fn start_repeat(tab: BrowserTab, number: Int) {
  pick_season(tab, number)
  tab.click("Play again")
}

test "two tabs add to one book, until one of them begins again" {
  set_time_limit(4m)
  (one, other) = (open_with(season(4)), open_tab("/"))
  wait(1s)
  start_repeat(one, 1)
  start_repeat(other, 2)
  for tab in [one, other] { free_the_bar(tab) }
  for tab in [one, other] {
    expect tab.count(role(:alert)) == 0 and stars_of(tab) == [3, 3, 1, 0]
    reload(tab)
    expect tab.count(role(:alert)) == 0 and stars_of(tab) == [3, 3, 1, 0]
  }

  // The young stags have the very same antlers, or others.
  if each(false, true) {
    Searches.first_season.answer_next(:found(with_spur(season(1), 1)))
  }

  one.click("New stags")
  one.click("Begin again")
  wait(1s)
  start_repeat(other, 1)
  free_the_bar(other)
  expect is_warned(other, 1) and stars_of(one) == [0]
  for tab in [one, other] {
    reload(tab)
    expect is_playing(tab, 1) and stars_of(tab) == [0]
  }
}

test "an old tab's escape doesn't enter the book of young stags that have solved that season" {
  set_time_limit(2m)
  behind = open_with(season(4))
  start_repeat(behind, 1)
  young = open_with(with_spur(season(2), 1))
  free_the_bar(behind)
  expect is_warned(behind, 2) and young.stored(:local, "best/1") is none
}

test "a visit costs another tab neither its place nor its repeat, and isn't behind" {
  set_time_limit(3m)
  (visitor, player) = (open_with(season(3)), open_tab("/"))
  wait(1s)
  start_repeat(visitor, 1)
  move(player, 300.0)
  place = pose_of(player)
  move(visitor, -200.0)
  repeat_place = pose_of(visitor)
  for tab in [player, visitor] { reload(tab) }
  expect is_playing(player, 3) and pose_of(player) == place and pose_of(visitor) == repeat_place

  free_the_bar(player)
  free_the_bar(visitor)
  expect visitor.count(role(:alert)) == 0 and stars_of(player) == [3, 1, 3]
  pick_season(visitor, 3)
  expect is_warned(visitor, 3)
}
