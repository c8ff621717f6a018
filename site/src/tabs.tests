// Plays in two tabs, which share one save.
import json
import test_tabs { BrowserTab, css, open_tab, role, wait }
import ./play/saved { Saved }
import ./player {
  BoxSearches, drag_by, is_playing, open_box, open_with, pose_of, reload, saved_draft,
}
import ./rules/helpers { box_draft }
import ./rules/pose { at_rest }
import ./rules/tangle { Draft }
import ./searches { Searches }

with test_tabs, Searches = BoxSearches {}

fn season(number: Int) -> Draft { Draft { ..box_draft(), season: number } }

fn move(tab: BrowserTab, y: F64) {
  drag_by(tab, 0.0, y)
  wait(500ms)
}

fn is_warned(tab: BrowserTab, saved_season: Int) -> Bool {
  tab.texts(css("[role=alert] p"))
    == ["Your play in this tab isn't being saved. Another tab has saved season {saved_season}."]
}

test "a tab that's behind says so, and stays where it is until its button is pressed" {
  set_time_limit(2m)
  behind = open_box()
  ahead = open_with(season(9))
  move(ahead, 300.0)
  saved_pose = pose_of(ahead)
  ahead.close()

  move(behind, -200.0)
  expect is_warned(behind, 9) and pose_of(behind).y is -215..=-185
  expect behind.texts(css(".season")) == ["Season 1 · Brockets"]
    and saved_draft(behind) == season(9)

  behind.click("Go to season 9")
  wait(1s)
  expect is_playing(behind, 9) and pose_of(behind) == saved_pose

  move(behind, 200.0)
  resting = pose_of(behind)
  reload(behind)
  expect is_playing(behind, 9) and resting != saved_pose and pose_of(behind) == resting
}

test "between tabs on the same unsolved tangle, the last to move is saved" {
  set_time_limit(2m)
  one = open_box()
  other = open_tab("/")
  wait(1s)
  for (mover, y) in [(one, 300.0), (other, -200.0), (one, 200.0)] {
    move(mover, y)
    expect is_playing(one, 1) and is_playing(other, 1)
    visitor = open_tab("/")
    wait(1s)
    expect pose_of(visitor) == pose_of(mover) and pose_of(mover) != at_rest
    visitor.close()
  }
}

// Which antlers are on show, and whether they've been freed.
fn standing(tab: BrowserTab) -> (List<Text>, List<Text>, Bool) {
  (tab.texts(css(".season")), tab.texts(css("footer p")), tab.count(css(".knob")) == 0)
}

// Another tab may be ahead, have solved these antlers, have grown others, or have begun again. A
// tab that's frozen doesn't hear of that.
test "whatever another tab has saved, a tab is warned just when a reload would take it elsewhere" {
  set_time_limit(5m)
  draft = each(season(3), Draft { ..season(3), easing: 50 }, season(9), season(1))
  (is_solved, is_heard) = (each(false, true), each(false, true))
  tab = open_with(season(3))
  text = json.encode(Saved { draft, is_solved })
  tab.store(:local, "antlers", text, is_heard: is_heard)
  tab.key_down("down")
  wait(100ms)
  was_warned = is_warned(tab, draft.season)
  tab.key_up("down")
  wait(1s)
  expect tab.stored(:local, "antlers") == text and is_warned(tab, draft.season) == was_warned
  has_saved_tries = tab.stored(:local, "tries") is not none

  before = standing(tab)
  reload(tab)
  expect was_warned == (standing(tab) != before) and tab.count(role(:alert)) == 0
  expect has_saved_tries != was_warned
}
