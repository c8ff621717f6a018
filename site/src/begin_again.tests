// What Begin again may erase, when another tab plays on after it has asked.
import json
import test_tabs { BrowserTab, css, open_blank_tab, open_tab, wait }
import ./growing/seasons { next_season }
import ./play/packed { packed_text }
import ./play/saved { Saved, Tries }
import ./player { NoMoreSeasons, drag_by, follow, is_playing, pick_season, reload, stars_of }
import ./rules/helpers { pair_104_draft }
import ./rules/pose { Pose }
import ./rules/tangle { Draft }
import ./searches { Searches }

with test_tabs, Searches = NoMoreSeasons {}

fn asks_about(tab: BrowserTab, stars: Int) -> Bool {
  tab.count(css("dialog")) == 1
    and tab.has_text(css("dialog"), "you'll lose {stars.with_noun("star", "stars")}.")
}

fn answer(tab: BrowserTab, button: Str) {
  tab.click(button)
  wait(1s)
}

fn escape(tab: BrowserTab, draft: Draft) {
  end = draft.escape[draft.escape.size - 1]
  follow(tab, draft.escape + [Pose { ..end, x: end.x - 300 }])
}

fn second_season() -> Draft {
  next_season(pair_104_draft(), 10_401) else panic("pair 104 grows")
}

// Season 1 of pair 104 was solved with a hint, and the first of two tabs has been asked.
fn two_tabs_on(second: Draft) -> (BrowserTab, BrowserTab) {
  draft = pair_104_draft()
  hinted = Tries { draft, abandoned: [], trail: draft.escape, is_hinted: true }
  asked = open_blank_tab()
  asked.store(:local, "antlers", json.encode(Saved { draft: second }))
  asked.store(:local, "best/1", packed_text(hinted))
  asked.visit("/")
  other = open_tab("/")
  wait(1s)
  asked.click("New stags")
  expect asks_about(asked, 1)
  Searches.first_season.answer_next(:found(draft))
  (asked, other)
}

test "Begin again asks again if another tab has solved the season since" {
  set_time_limit(6m)
  second = second_season()
  (asked, other) = two_tabs_on(second)
  escape(other, second)
  answer(asked, "Begin again")
  expect asks_about(asked, 4)

  answer(asked, "Cancel")
  reload(asked)
  expect stars_of(asked) == [1, 3] and asked.is_visible("Grow the next season")
  answer(asked, "New stags")
  answer(asked, "Begin again")
  expect is_playing(asked, 1) and stars_of(asked) == [0]
}

test "Begin again asks again about another tab's better best, but not about its moves" {
  set_time_limit(6m)
  (asked, other) = two_tabs_on(second_season())
  if each(false, true) {
    pick_season(other, 1)
    answer(other, "Play again")
    wait(1s)
    escape(other, pair_104_draft())
    answer(asked, "Begin again")
    expect asks_about(asked, 3) and stars_of(other) == [3, 0]
  } else {
    drag_by(other, 0.0, 100.0)
    wait(1s)
  }

  answer(asked, "Begin again")
  expect is_playing(asked, 1) and stars_of(asked) == [0]
}
