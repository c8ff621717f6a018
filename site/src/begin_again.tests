// What Begin again may erase, when another tab plays on after it has asked.
import json
import test_tabs { BrowserTab, css, open_tab, wait }
import ./play/best { escape_of }
import ./play/packed { packed_text }
import ./play/saved { Saved, Tries }
import ./player {
  NoMoreSeasons, drag_by, follow_escape, grow, is_playing, open_with, pair_104_after, pick_season,
  reload, save_best, saved_draft, season, solve_pair_104, stars_of, tab_with,
}
import ./rules/helpers { box_draft, pair_104_draft, with_spur }
import ./rules/tangle { Draft }
import ./searches { Searches }

with test_tabs, Searches = NoMoreSeasons {}

fn asks_about(tab: BrowserTab, stars: Int) -> Bool {
  tab.count(css("dialog")) == 1
    and tab.has_text(css("dialog"), "you'll lose {stars.with_noun("star", "stars")}.")
}

fn answer(tab: BrowserTab, button: Str) {
  tab.click(button)
  wait(1s)
}

// Season 1 of pair 104 was solved with a hint, and the first of two tabs has been asked.
fn two_tabs_on(second: Draft) -> (BrowserTab, BrowserTab) {
  draft = pair_104_draft()
  hinted = Tries { draft, abandoned: [], trail: draft.escape, is_hinted: true }
  asked = tab_with(second, bests: [hinted])
  asked.visit("/")
  other = open_tab("/")
  wait(1s)
  asked.click("New stags")
  expect asks_about(asked, 1)
  Searches.first_season.answer_next(:found(draft))
  (asked, other)
}

test "Begin again asks again if another tab has solved the season since" {
  set_time_limit(6m)
  second = pair_104_after(pair_104_draft())
  (asked, other) = two_tabs_on(second)
  follow_escape(other, second.escape)
  answer(asked, "Begin again")
  expect asks_about(asked, 4)

  answer(asked, "Cancel")
  reload(asked)
  expect stars_of(asked) == [1, 3] and asked.is_visible("Grow the next season")
  answer(asked, "New stags")
  answer(asked, "Begin again")
  expect is_playing(asked, 1) and stars_of(asked) == [0]
}

test "Begin again asks again about another tab's better best, but not about its moves" {
  set_time_limit(6m)
  (asked, other) = two_tabs_on(pair_104_after(pair_104_draft()))
  if each(false, true) {
    pick_season(other, 1)
    answer(other, "Play again")
    wait(1s)
    follow_escape(other, pair_104_draft().escape)
    answer(asked, "Begin again")
    expect asks_about(asked, 3) and stars_of(other) == [3, 0]
  } else {
    drag_by(other, 0.0, 100.0)
    wait(1s)
  }

  answer(asked, "Begin again")
  expect is_playing(asked, 1) and stars_of(asked) == [0]
}

test "a no to a second question, once young stags have been found, goes on with what's saved" {
  set_time_limit(6m)
  second = pair_104_after(pair_104_draft())
  third = pair_104_after(second)
  tab = solve_pair_104(second, is_hinted: true)
  grow(tab)
  tab.click("New stags")
  expect asks_about(tab, 1)
  Searches.first_season.answer_next(:unavailable)
  answer(tab, "Begin again")

  tab.store(:local, "antlers", json.encode(Saved { draft: second, is_solved: true }))
  tab.store(:local, "tries", none)
  Searches.first_season.answer_next(:found(pair_104_draft()))
  answer(tab, "Try again")
  expect asks_about(tab, 2)
  Searches.next_season.answer_next(:found(third))
  answer(tab, "Cancel")
  expect is_playing(tab, 3) and saved_draft(tab) == third and stars_of(tab) == [1, 1, 0]
}

// What another tab may save of the bar in its box, whose three seasons have 2, 1 and 0 stars.
table News      | is_progress: Bool | stars: Int {
  moves         | false             | 3
  trimmed_best  | false             | 3
  success       | true              | 4
  next_season   | true              | 4
  other_antlers | true              | 3
  first_best    | true              | 5
  more_stars    | true              | 4
  less_travel   | true              | 3
}

fn News.entry(self) -> (Text, Text) {
  var tries = escape_of(500).puzzle.tries()
  match self {
    :moves => ("tries", json.encode(Tries { ..tries, draft: season(3), trail: tries.trail[..9] }))
    :trimmed_best => ("best/1", packed_text(tries) + " ")
    :success => ("antlers", json.encode(Saved { draft: season(3), is_solved: true }))
    :next_season => ("antlers", json.encode(Saved { draft: season(4) }))
    :other_antlers => ("antlers", json.encode(Saved { draft: with_spur(season(3), 3) }))
    :first_best => ("best/2", escape_of(300, draft: season(2)).text())
    :more_stars => ("best/1", escape_of(300).text())
    :less_travel => ("best/1", escape_of(480).text())
  }
}

fn book_of(tab: BrowserTab) -> List<Text?> {
  ["antlers", "best/1", "best/2"].map(key => tab.stored(:local, key))
}

// Nothing is erased until young stags have been found, which may be long after the answer.
test "whenever progress is saved, it's only erased by a yes to a question that counted it" {
  set_time_limit(6m)
  (news, is_after_answer) = (News.all[each(0..News.all.size)], each(false, true))
  (is_heard, agrees) = each((true, true), (false, true), (false, false))
  tab = open_with(season(3))
  save_best(tab, 1, 500)
  tab.click("New stags")
  expect asks_about(tab, 3)
  if is_after_answer {
    Searches.first_season.answer_next(:unavailable)
    answer(tab, "Begin again")
  }

  (key, text) = news.entry()
  tab.store(:local, key, text, is_heard: is_heard)
  saved = book_of(tab)
  Searches.first_season.answer_next(:found(box_draft()))
  answer(tab, if is_after_answer { "Try again" } else { "Begin again" })
  if news.is_progress {
    expect asks_about(tab, news.stars) and book_of(tab) == saved
    answer(tab, if agrees { "Begin again" } else { "Cancel" })
  }

  expect tab.count(css("dialog")) == 0 and tab.count(css(".searching")) == 0
  if news.is_progress and not agrees {
    expect book_of(tab) == saved
  } else {
    expect is_playing(tab, 1) and stars_of(tab) == [0] and book_of(tab)[1..] == [none, none]
  }
}
