// Plays in two tabs, which share one save.
import test_tabs { BrowserTab, css, open_tab, role, wait }
import ./player {
  BoxSearches, drag_by, is_playing, open_box, open_with, pose_of, reload, saved_draft,
}
import ./rules/helpers { box_draft }
import ./rules/pose { at_rest }
import ./rules/tangle { Draft }
import ./searches { Searches }

with test_tabs, Searches = BoxSearches {}

fn season(number: Int) -> Draft { Draft { ..box_draft(), season: number } }

fn move(tab: BrowserTab, y: F64) {
  drag_by(tab, 0.0, y)
  wait(500ms)
}

fn is_warned(tab: BrowserTab, saved_season: Int) -> Bool {
  tab.texts(css("[role=alert] p"))
    == ["Your play in this tab isn't being saved. Another tab has saved season {saved_season}."]
}

test "a tab that's behind says so, and stays where it is until its button is pressed" {
  set_time_limit(2m)
  behind = open_box()
  ahead = open_with(season(9))
  move(ahead, 300.0)
  saved_pose = pose_of(ahead)
  ahead.close()

  move(behind, -200.0)
  expect is_warned(behind, 9) and pose_of(behind).y is -215..=-185
  expect behind.texts(css(".season")) == ["Season 1 · Brockets"]
    and saved_draft(behind) == season(9)

  behind.click("Go to season 9")
  wait(1s)
  expect is_playing(behind, 9) and pose_of(behind) == saved_pose

  move(behind, 200.0)
  resting = pose_of(behind)
  reload(behind)
  expect is_playing(behind, 9) and resting != saved_pose and pose_of(behind) == resting
}

test "between tabs on the same unsolved tangle, the last to move is saved" {
  set_time_limit(2m)
  one = open_box()
  other = open_tab("/")
  wait(1s)
  for (mover, y) in [(one, 300.0), (other, -200.0), (one, 200.0)] {
    move(mover, y)
    expect is_playing(one, 1) and is_playing(other, 1)
    visitor = open_tab("/")
    wait(1s)
    expect pose_of(visitor) == pose_of(mover) and pose_of(mover) != at_rest
    visitor.close()
  }
}
