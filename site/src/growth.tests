// What the page does when a search fails, gives up or is slow.
import test_tabs { css, open_tab, role, wait }
import ./player {
  BoxSearches, drag_by, free_the_bar, is_playing, open_box, open_with, pose_of,
  reload_without_tries, saved_draft, season,
}
import ./rules/helpers { box_draft, season_after }
import ./rules/pose { at_rest }

with test_tabs, Searches = BoxSearches {}

const failure = "The search for a tangle couldn't be loaded. Check your connection."

test "a first search that fails says so, until another try works" {
  Searches.first_season.answer_next(:unavailable)
  tab = open_tab("/")
  wait(1s)
  expect tab.texts(role(:alert)) == [failure] and tab.count(css(".antler")) == 0

  Searches.first_season.answer_next(:unavailable)
  tab.click("Try again")
  wait(1s)
  expect tab.texts(role(:alert)) == [failure]

  tab.click("Try again")
  wait(1s)
  expect is_playing(tab, 1)
}

test "a search that fails during play is made again, and nobody is told" {
  set_time_limit(2m)
  Searches.next_season.answer_next(:unavailable)
  tab = open_box()
  expect is_playing(tab, 1)
  free_the_bar(tab)
  tab.click("Grow the next season")
  wait(1s)
  expect is_playing(tab, 2)
}

test "trying a later season again grows the same antlers, even after a reload" {
  set_time_limit(2m)
  is_reloaded = each(false, true)
  fifth = season(5)
  Searches.next_season.answer_next(:unavailable)
  tab = open_with(fifth)
  free_the_bar(tab)
  Searches.next_season.answer_next(:unavailable)
  if is_reloaded { reload_without_tries(tab) } else { tab.click("Grow the next season") }
  wait(1s)
  expect tab.texts(role(:alert)) == [failure] and saved_draft(tab) == fifth

  tab.click("Try again")
  wait(1s)
  expect is_playing(tab, 6) and saved_draft(tab) == season_after(fifth)
}

test "if new stags fail to come, the old ones stay saved, and Try again asks for new ones" {
  fifth = season(5)
  if each(false, true) { Searches.next_season.answer_next(:unavailable) }
  tab = open_with(fifth)
  Searches.first_season.answer_next(:unavailable)
  tab.click("New stags")
  tab.click("Begin again")
  wait(1s)
  expect tab.texts(role(:alert)) == [failure] and saved_draft(tab) == fifth

  tab.click("Try again")
  wait(1s)
  expect is_playing(tab, 1)
}

test "a slow season is waited for, without the last try's failure on show" {
  set_time_limit(2m)
  for _ in 0..2 { Searches.next_season.answer_next(:unavailable) }
  tab = open_box()
  free_the_bar(tab)
  tab.click("Grow the next season")
  wait(1s)

  Searches.is_slow = true
  tab.click("Try again")
  wait(100ms)
  expect tab.count(css(".searching")) == 1 and tab.count(role(:alert)) == 0
  expect tab.count(css(".knob")) == 0
  Searches.is_slow = false
  wait(1s)
  expect is_playing(tab, 2)
}

test "a season that's still being searched for never reaches new stags" {
  set_time_limit(2m)
  is_awaited = each(false, true)
  tab = open_with(season(5))
  if is_awaited { free_the_bar(tab) }
  Searches.is_slow = true
  reload_without_tries(tab)
  wait(50ms)
  expect tab.count(css(".searching")) == if is_awaited { 1 } else { 0 }

  tab.click("New stags")
  tab.click("Begin again")
  Searches.is_slow = false
  wait(1s)
  expect is_playing(tab, 1)

  free_the_bar(tab)
  tab.click("Grow the next season")
  wait(1s)
  expect is_playing(tab, 2) and saved_draft(tab) == season_after(box_draft())
}

test "each success grows the antlers that were just freed, and a reload doesn't skip one" {
  set_time_limit(2m)
  tab = open_box()
  var draft = box_draft()
  for number in 2..=4 {
    // The slot narrows in each season, so the bar is lined up with it first.
    drag_by(tab, F64(draft.escape[draft.escape.size - 1].x), 0.0)
    free_the_bar(tab)
    tab.click("Grow the next season")
    wait(1s)
    if number == 3 {
      tab.reload()
      wait(1s)
    }

    draft = season_after(draft)
    expect is_playing(tab, number) and saved_draft(tab) == draft
  }
}

// The button comes up about where Grow the next season was, so a double tap can land on it.
test "full-grown antlers aren't shed without asking" {
  Searches.next_season.answer_next(:full_grown)
  tab = open_with(season(9), is_solved: true)
  tab.click("Begin with young stags")
  wait(1s)
  expect saved_draft(tab) == season(9)
  tab.click("Begin again")
  wait(1s)
  expect is_playing(tab, 1)
}

test "at the start of season 1, new stags come without a question" {
  tab = open_with(Draft { ..box_draft(), easing: 20 })
  tab.click("New stags")
  wait(1s)
  expect is_playing(tab, 1) and saved_draft(tab) == box_draft()
}

test "a search that gives up isn't the end of antlers that can still grow" {
  Searches.next_season.answer_next(:full_grown)
  tab = open_with(season(9), is_solved: true)
  expect tab.has_text(role(:status), "full growth")
  tab.click("Search again")
  wait(1s)
  expect is_playing(tab, 10)
}

test "however searches come to nothing, the same antlers can be searched again" {
  set_time_limit(2m)
  Searches.next_season.answer_next(:full_grown)
  tab = open_with(season(9), is_solved: true)
  var button = "Search again"
  for gives_up in [each(false, true), each(false, true)] {
    Searches.next_season.answer_next(if gives_up { :full_grown } else { :unavailable })
    tab.click(button)
    wait(1s)
    expect saved_draft(tab) == season(9) and tab.count(css(".knob")) == 0
    button = if gives_up { "Search again" } else { "Try again" }
  }

  tab.click(button)
  wait(1s)
  expect is_playing(tab, 10) and saved_draft(tab) == season_after(season(9))
}

// Without its tries, the antler is drawn where it locks.
test "between seasons, the picture's description agrees with what's drawn" {
  set_time_limit(2m)
  is_reloaded = each(true, false)
  answer = each(Searches.next_season.full_grown, Searches.next_season.unavailable)
  Searches.next_season.answer_next(answer)
  tab = open_box()
  free_the_bar(tab)
  Searches.next_season.answer_next(answer)
  if is_reloaded { reload_without_tries(tab) } else { tab.click("Grow the next season") }
  wait(1s)
  expect tab.count(css(".knob")) == 0 and (pose_of(tab) == at_rest) == is_reloaded
  expect tab.attribute(css(".stage"), "aria-label")
    == if is_reloaded {
      "Two stags with locked antlers"
    } else {
      "Two stags whose antlers are free"
    }
}
