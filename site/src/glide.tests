// What the other controls do to a move and to Back's glide, with the bar in its box.
import test_tabs { BrowserTab, css, wait }
import ./player {
  BoxSearches, drag_by, hold_key, open_box, open_with, pick_season, point_at, pose_of, reload,
  season, travel_of,
}
import ./rules/pose { Pose, at_rest }
import ./searches { Searches }

with test_tabs, Searches = BoxSearches {}

// The glide is then a quarter of the way through its 0.8 seconds.
fn lower_and_go_back(tab: BrowserTab) {
  drag_by(tab, 0.0, 900.0)
  tab.click("Back")
  wait(200ms)
  expect 0 < pose_of(tab).y < 900
}

test "a move ends as a still antler is let go, and goes on while a key is held against a wall" {
  set_time_limit(2m)
  tab = open_box()
  drag_by(tab, 0.0, 300.0)
  drag_by(tab, 0.0, 200.0)
  tab.key_down("right")
  wait(1s)
  hold_key(tab, "up", 100ms)
  tab.key_up("right")
  for depth in [500, 300, 0] {
    tab.press("z")
    wait(1s)
    expect pose_of(tab) == Pose { ..at_rest, y: depth }
  }
}

test "a move that ends where it began is passed over" {
  set_time_limit(2m)
  tab = open_box()
  drag_by(tab, 0.0, 300.0)
  wait(1s)
  point_at(tab, 0.0, 1500.0)
  tab.pointer_down()
  for depth in [1700.0, 1500.0] {
    point_at(tab, 0.0, depth)
    wait(200ms)
  }

  tab.pointer_up()
  wait(1s)
  tab.click("Back")
  wait(1s)
  expect pose_of(tab) == at_rest and travel_of(tab)[0] == "100 mm" and tab.is_disabled("Back")
}

test "Back lets go of the pointer, the keys and the wheel, and a key has to be pressed again" {
  set_time_limit(2m)
  tab = open_box()
  point_at(tab, 0.0, 0.0)
  tab.pointer_down()
  point_at(tab, 0.0, 300.0)
  tab.key_down("e")
  tab.scroll_by(css(".stage"), 0.0, -500.0)
  wait(100ms)
  expect tab.count(css(".stage.held")) == 1
  tab.press("z")
  wait(1s)
  point_at(tab, 0.0, 600.0)
  tab.key_repeat("e")
  wait(500ms)
  expect pose_of(tab) == at_rest and tab.count(css(".stage.held")) == 0

  tab.key_up("e")
  hold_key(tab, "e", 100ms)
  expect pose_of(tab).turn > 0
}

test "sliding, twisting and Hint are ignored during the glide, and the keys work after it" {
  set_time_limit(2m)
  tab = open_box()
  lower_and_go_back(tab)
  tab.press("left")
  tab.scroll_by(css(".stage"), 0.0, 100.0)
  point_at(tab, 0.0, 0.0)
  tab.pointer_down()
  point_at(tab, 200.0, 0.0)
  tab.press_in("Twist left", "enter")
  tab.press_in("Hint", "enter")
  wait(2s)
  expect pose_of(tab) == at_rest and travel_of(tab)[0] == "180 mm" and tab.is_disabled("Back")
  expect tab.count(css(".ghost-antler")) == 0 and tab.has_text(css(".offer"), "Three")

  tab.pointer_up()
  for _ in 0..2 {
    hold_key(tab, "down", 100ms)
    expect pose_of(tab).y > 0
    tab.click("Back")
    wait(1s)
  }
}

test "a hint's ghost plays on through Back, and through a Hint that's ignored" {
  set_time_limit(2m)
  tab = open_box()
  tab.click("Hint")
  lower_and_go_back(tab)
  tab.click("Hint")
  wait(2s)
  expect pose_of(tab, ".ghost-antler").turn == 3600
  wait(4s)
  expect tab.count(css(".ghost-antler")) == 0
}

test "Z takes back one move however long it's held, in either case, but not with Ctrl" {
  set_time_limit(2m)
  tab = open_box()
  for _ in 0..2 { drag_by(tab, 0.0, 200.0) }
  tab.press("ctrl+z")
  tab.key_down("z")
  tab.key_repeat("z")
  tab.key_up("z")
  wait(1s)
  expect pose_of(tab).y == 200
  tab.press("shift+z")
  wait(1s)
  expect pose_of(tab) == at_rest
}

test "a long glide is over in two seconds, even at four frames a second" {
  set_time_limit(2m)
  tab = open_box()
  point_at(tab, 0.0, 0.0)
  tab.pointer_down()
  hold_key(tab, "e", 6s)
  tab.pointer_up()
  expect pose_of(tab).turn > 13_000
  tab.set_frame_rate(each(60, 4))
  tab.click("Back")
  wait(2s)
  expect pose_of(tab) == at_rest
}

test "a reload or another season stops the glide where it is, and forgets the moves" {
  set_time_limit(3m)
  (is_repeat, reloads) = each((false, false), (false, true), (true, true))
  tab = open_with(season(2))
  if is_repeat {
    pick_season(tab, 1)
    tab.click("Play again")
  }

  drag_by(tab, 100.0, 0.0)
  lower_and_go_back(tab)
  (place, travel) = (pose_of(tab), travel_of(tab))
  if reloads {
    reload(tab)
  } else {
    pick_season(tab, 1)
    tab.press("z")
    tab.click("Play again")
    expect tab.is_disabled("Back")
    pick_season(tab, 2)
  }

  wait(1s)
  expect pose_of(tab) == place and travel_of(tab) == travel and tab.is_disabled("Back")
}

test "picking the season that's being played leaves the glide and the moves alone" {
  set_time_limit(2m)
  tab = open_box()
  drag_by(tab, 100.0, 0.0)
  lower_and_go_back(tab)
  pick_season(tab, 1)
  wait(1s)
  expect pose_of(tab) == Pose { ..at_rest, x: 100 } and not tab.is_disabled("Back")
}
