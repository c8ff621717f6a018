// The ticket's cases for Back, which start where the antlers lock in season 1 of pair 104.
import test_tabs { BrowserTab, css, wait }
import ./player { NoMoreSeasons, drag_by, open_with, point_at, pose_of, reload, travel_of }
import ./rules/helpers { pair_104_draft }
import ./rules/pose { Pose, at_rest }
import ./searches { Searches }

with test_tabs, Searches = NoMoreSeasons {}

fn open_pair_104() -> BrowserTab { open_with(pair_104_draft()) }

fn down(millimeters: Int) -> Pose { Pose { ..at_rest, y: millimeters * 10 } }

fn drag_down(tab: BrowserTab, millimeters: Int) {
  drag_by(tab, 0.0, F64(millimeters * 10))
  wait(1s)
}

fn go_back(tab: BrowserTab) {
  tab.click("Back")
  wait(2s)
}

fn place_of(tab: BrowserTab) -> (Pose, Text) { (pose_of(tab), travel_of(tab)[0]) }

test "Back glides to where the move began, and is disabled with no move to take back" {
  set_time_limit(2m)
  tab = open_pair_104()
  expect tab.is_disabled("Back")
  drag_down(tab, 0)
  expect tab.is_disabled("Back")

  drag_down(tab, 10)
  tab.click("Back")
  var depths = List<Int>()
  for _ in 0..40 {
    depths.push(pose_of(tab).y)
    wait(50ms)
  }

  expect Set.of(depths).size > 5 and depths == depths.sorted().reversed()
  expect place_of(tab) == (at_rest, "20 mm") and tab.is_disabled("Back")
}

test "Back and Z each take back one move, even during the glide" {
  set_time_limit(2m)
  tab = open_pair_104()
  drag_down(tab, 4)
  drag_down(tab, 6)
  pause = each(0s, 200ms, 2s)
  tab.click("Back")
  wait(pause)
  if pause == 2s { expect place_of(tab) == (down(4), "16 mm") }
  if pause == 0s { tab.click("Back") } else { tab.press("z") }
  wait(2s)
  expect place_of(tab) == (at_rest, "20 mm") and tab.is_disabled("Back")
}

test "a drag is one move until it's let go, and its wriggles aren't acted out" {
  set_time_limit(2m)
  tab = open_pair_104()
  point_at(tab, 0.0, 1500.0)
  tab.pointer_down()
  for depth in [100.0, 0.0, 100.0, 0.0, 50.0] {
    point_at(tab, 0.0, 1500.0 + depth)
    wait(500ms)
  }

  tab.pointer_up()
  wait(1s)
  expect place_of(tab) == (down(5), "45 mm")
  go_back(tab)
  expect place_of(tab) == (at_rest, "50 mm") and tab.is_disabled("Back")
}

test "two twists are one move unless the antler rests between them" {
  set_time_limit(2m)
  (pause, is_one_move) = each((1s, false), (400ms, false), (300ms, true), (100ms, true))
  tab = open_pair_104()
  tab.click("Twist left")
  wait(pause)
  first = pose_of(tab)
  tab.click("Twist left")
  wait(1s)
  expect first != at_rest and pose_of(tab) != first
  go_back(tab)
  expect pose_of(tab) == if is_one_move { at_rest } else { first }
  expect tab.is_disabled("Back") == is_one_move
}

test "a reload and Start over forget the moves, and Start over stops the glide" {
  set_time_limit(2m)
  tab = open_pair_104()
  drag_down(tab, 10)
  reload(tab)
  expect pose_of(tab) == down(10) and tab.is_disabled("Back")
  drag_down(tab, -4)
  go_back(tab)
  expect place_of(tab) == (down(10), "18 mm") and tab.is_disabled("Back")

  drag_down(tab, -4)
  tab.click("Back")
  wait(200ms)
  expect down(6).y < pose_of(tab).y < down(10).y
  tab.click("Start over")
  wait(2s)
  expect place_of(tab) == (at_rest, "0 mm") and tab.is_disabled("Back")
}
