// What the page keeps of a player's tries when it's reloaded.
import test_tabs { BrowserTab, css, role, wait }
import ./player {
  BoxSearches, drag_by, free_the_bar, hold_key, is_playing, open_box, pose_of, reload,
}
import ./rules/pose { at_rest }
import ./searches { Searches }

with test_tabs, Searches = BoxSearches {}

// The figures, and all that the map draws of the tries.
fn map_of(tab: BrowserTab) -> List<Text> {
  lines = [".visited", ".dead-end", ".escape"].map(
    line => tab.attribute(css(".map {line}"), "points") else ""
  )
  tab.texts(css(".figures dd")) + lines + [tab.attribute(css(".map .marker"), "transform") else ""]
}

test "a reload keeps the antler where it came to rest, and the tries for the map" {
  set_time_limit(2m)
  tab = open_box()
  drag_by(tab, 0.0, 2000.0)
  tab.click("Start over")
  drag_by(tab, 0.0, -150.0)
  wait(2s)
  resting = pose_of(tab)
  reload(tab)
  expect resting != at_rest and pose_of(tab) == resting and is_playing(tab, 1)

  free_the_bar(tab)
  expect tab.count(css(".map .marker")) == 1 and tab.count(css(".map .visited")) == 2
  tab.click("Dead end 1")
  expect pose_of(tab).y is 915..=936
  tab.type("Position in the replay", "0")
  expect pose_of(tab) == at_rest
}

test "a reload after a success shows the same map, and waits for Grow the next season" {
  set_time_limit(2m)
  tab = open_box()
  drag_by(tab, 0.0, 2000.0)
  drag_by(tab, 0.0, -930.0)
  free_the_bar(tab)
  (map, end) = (map_of(tab), pose_of(tab))
  expect map[0] == "1"
  for _ in 0..2 {
    reload(tab)
    expect tab.texts(css(".season")) == ["Season 1 · Brockets"]
    expect tab.attribute(css(".stage"), "aria-label") == "Two stags whose antlers are free"
    expect tab.texts(role(:status)) == ["Free! Both stags are much obliged."]
    expect map_of(tab) == map and pose_of(tab) == end
  }

  tab.type("Position in the replay", "0")
  expect pose_of(tab) == at_rest
  tab.click("Replay")
  wait(8s)
  expect pose_of(tab) == end

  tab.click("Grow the next season")
  wait(1s)
  reload(tab)
  expect is_playing(tab, 2) and pose_of(tab) == at_rest and tab.is_disabled("Start over")
  free_the_bar(tab)
  expect tab.count(css(".map .visited")) == 1 and tab.count(css(".map .marker")) == 0
}

type Play = slide | twist | start_over

test "whatever has been played, a reload shows just what was there before it" {
  set_time_limit(5m)
  plays = [
    each(Play.slide, Play.twist),
    each(Play.slide, Play.twist, Play.start_over),
    Play.start_over,
  ]
  tab = open_box()
  var tries = 1
  for play in plays {
    match play {
      :slide => drag_by(tab, -100.0, 500.0)
      :twist => hold_key(tab, "q", 200ms)
      :start_over => if tab.is_enabled("Start over") {
        tab.click("Start over")
        tries += 1
      }
    }

    wait(500ms)
    before = (tab.screen(), pose_of(tab))
    reload(tab)
    expect (tab.screen(), pose_of(tab)) == before
  }

  free_the_bar(tab)
  (screen, pose) = (tab.screen(), pose_of(tab))
  reload(tab)
  expect tab.screen() == screen
    and pose_of(tab) == pose
    and tab.count(css(".map .visited")) == tries
}
