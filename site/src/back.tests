// Taking back a move on real antlers, from where they lock in season 1 of pair 104.
import test_tabs { BrowserTab, css, wait }
import ./player {
  NoMoreSeasons, drag_by, follow_escape, numbers_in, open_with, point_at, pose_of, pick_season,
  reload, save_best, season, stars_of, travel_of,
}
import ./rules/helpers { pair_104_draft }
import ./rules/pose { Pose, at_rest }
import ./searches { Searches }

with test_tabs, Searches = NoMoreSeasons {}

fn open_pair_104() -> BrowserTab { open_with(pair_104_draft()) }

fn down(millimeters: Int) -> Pose { Pose { ..at_rest, y: millimeters * 10 } }

fn drag_down(tab: BrowserTab, millimeters: Int) {
  drag_by(tab, 0.0, F64(millimeters * 10))
  wait(1s)
}

fn go_back(tab: BrowserTab) {
  tab.click("Back")
  wait(2s)
}

fn place_of(tab: BrowserTab) -> (Pose, Text) { (pose_of(tab), travel_of(tab)[0]) }

// Returns the travel.
fn escape(tab: BrowserTab) -> F64 {
  follow_escape(tab, pair_104_draft().escape)
  numbers_in(travel_of(tab)[1])[0]
}

test "Back glides to where the move began, and is disabled with no move to take back" {
  set_time_limit(2m)
  tab = open_pair_104()
  expect tab.is_disabled("Back")
  drag_down(tab, 0)
  expect tab.is_disabled("Back")

  drag_down(tab, 10)
  tab.click("Back")
  var depths = List<Int>()
  for _ in 0..40 {
    depths.push(pose_of(tab).y)
    wait(50ms)
  }

  expect Set.of(depths).size > 5 and depths == depths.sorted().reversed()
  expect place_of(tab) == (at_rest, "20 mm") and tab.is_disabled("Back")
}

test "Back and Z each take back one move, even during the glide" {
  set_time_limit(2m)
  tab = open_pair_104()
  drag_down(tab, 4)
  drag_down(tab, 6)
  pause = each(0s, 200ms, 2s)
  tab.click("Back")
  wait(pause)
  if pause == 2s { expect place_of(tab) == (down(4), "16 mm") }
  if pause == 0s { tab.click("Back") } else { tab.press("z") }
  wait(2s)
  expect place_of(tab) == (at_rest, "20 mm") and tab.is_disabled("Back")
}

test "a drag is one move until it's let go, and its wriggles aren't acted out" {
  set_time_limit(2m)
  tab = open_pair_104()
  point_at(tab, 0.0, 1500.0)
  tab.pointer_down()
  for depth in [100.0, 0.0, 100.0, 0.0, 50.0] {
    point_at(tab, 0.0, 1500.0 + depth)
    wait(500ms)
  }

  tab.pointer_up()
  wait(1s)
  expect place_of(tab) == (down(5), "45 mm")
  go_back(tab)
  expect place_of(tab) == (at_rest, "50 mm") and tab.is_disabled("Back")
}

test "two twists are one move unless the antler rests between them" {
  set_time_limit(2m)
  (pause, is_one_move) = each((1s, false), (400ms, false), (300ms, true), (100ms, true))
  tab = open_pair_104()
  tab.click("Twist left")
  wait(pause)
  first = pose_of(tab)
  tab.click("Twist left")
  wait(1s)
  expect first != at_rest and pose_of(tab) != first
  go_back(tab)
  expect pose_of(tab) == if is_one_move { at_rest } else { first }
  expect tab.is_disabled("Back") == is_one_move
}

test "a glide counts toward the escape's travel, and what it took back is a dead end" {
  set_time_limit(6m)
  tab = open_pair_104()
  drag_down(tab, -50)
  go_back(tab)
  expect place_of(tab) == (at_rest, "100 mm")
  travel = escape(tab)
  expect tab.count(css(".map .marker")) == 1
  tab.click("Dead end 1")
  expect pose_of(tab) == down(-50)

  tab.click("Play again")
  wait(2s)
  expect travel - escape(tab) == 100.0
}

test "Back neither cancels a hint nor counts as one, and the panel says what's at stake" {
  set_time_limit(6m)
  three: List<Text> = ["Three for no hint, and 801 mm or less of travel by the ringed tip"]
  one: List<Text> = ["This try will earn one star, since you've had a hint"]
  tab = open_pair_104()
  expect tab.texts(css(".offer")) == three
  tab.click("Hint")
  expect tab.texts(css(".offer")) == one
  drag_down(tab, 10)
  go_back(tab)
  expect place_of(tab) == (at_rest, "20 mm") and tab.texts(css(".offer")) == one
  travel = escape(tab)
  expect travel <= 801.0 and stars_of(tab) == [1]

  tab.click("Play again")
  expect tab.is_disabled("Back") and tab.texts(css(".offer")) == three
  expect tab.texts(css(".to-beat")) == ["Your best is ★☆☆ in {travel} mm."]
  wait(2s)
  drag_down(tab, 10)
  go_back(tab)
  expect place_of(tab) == (at_rest, "20 mm") and tab.texts(css(".offer")) == three
  expect escape(tab) <= 801.0 and stars_of(tab) == [3]
}

test "a reload and Start over forget the moves, and Start over stops the glide" {
  set_time_limit(2m)
  tab = open_pair_104()
  drag_down(tab, 10)
  reload(tab)
  expect pose_of(tab) == down(10) and tab.is_disabled("Back")
  drag_down(tab, -4)
  go_back(tab)
  expect place_of(tab) == (down(10), "18 mm") and tab.is_disabled("Back")

  drag_down(tab, -4)
  tab.click("Back")
  wait(200ms)
  expect down(6).y < pose_of(tab).y < down(10).y
  tab.click("Start over")
  wait(2s)
  expect place_of(tab) == (at_rest, "0 mm") and tab.is_disabled("Back")
}

test "Back is in reach without scrolling, has an icon of its own, and its key is named" {
  set_time_limit(3m)
  tab = open_with(season(3))
  save_best(tab, 1, 500)
  (width, is_repeat) = (each(1280, 390), each(false, true))
  if is_repeat {
    pick_season(tab, 1)
    tab.click("Play again")
  }

  tab.resize(width, 800)
  (top, button) = (tab.bounding_box(css(".stage")).y, tab.bounding_box("Back"))
  expect button.y - top + button.height <= 800.0 and button.x + button.width <= F64(width)
  expect tab.texts(css(".keys kbd")) == ["Q", "E", "Z"] and tab.count(css("kbd")) == 3
  icons = [3, 5].filter_map(at => tab.attribute(css(".controls > :nth-child({at}) path"), "d"))
  expect tab.texts(css(".controls button"))[2..] == ["Back", "Hint", "Start over"]
  expect Set.of(icons).size == 2
}
