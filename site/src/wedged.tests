// Holds the antler where it can go no further.
import test_tabs { BrowserTab, css, wait }
import ./player {
  NoMoreSeasons, follow_escape, open_after, open_box, point_at, pose_of, pull_knob, stars_of,
  travel_of,
}
import ./rules/helpers { full_grown_draft, pair_224_draft }
import ./searches { Searches }

with test_tabs, Searches = NoMoreSeasons {}

fn expect_rest_after_drag(tab: BrowserTab, x: F64, y: F64) {
  point_at(tab, 0.0, 0.0)
  tab.pointer_down()
  point_at(tab, x, y)
  wait(1s)
  travel = travel_of(tab)
  wait(9s)
  expect travel_of(tab) == travel
  tab.pointer_up()
}

test "holding old antlers wedged costs no travel, and no star" {
  set_time_limit(6m)
  draft = full_grown_draft()
  tab = open_after(draft, draft.escape[..27])
  expect travel_of(tab)[0] == "116 mm"
  expect_rest_after_drag(tab, 1100.0, -700.0)

  tab.click("Back")
  wait(3s)
  follow_escape(tab, draft.escape[27..])
  expect stars_of(tab).last() == 3
}

test "holding young antlers wedged costs no travel" {
  set_time_limit(3m)
  tab = open_after(pair_224_draft(), pair_224_draft().escape[..15])
  expect travel_of(tab) == ["63 mm", "530 mm"]
  expect_rest_after_drag(tab, -1265.0, -526.0)
}

type Hold = nothing | mouse | knob | fingers

fn take_hold(tab: BrowserTab, hold: Hold) {
  match hold {
    :nothing => {}
    :mouse => {
      point_at(tab, 0.0, 0.0)
      tab.pointer_down()
      point_at(tab, 100.0, 1500.0)
    }
    :knob => pull_knob(tab)
    :fingers => {
      for i, x in [-1000.0, 1000.0] { tab.finger_down(css(".stage"), x, 0.0, finger: i + 1) }
      tab.finger_move(css(".stage"), 1000.0, 300.0, finger: 2)
    }
  }
}

// Controls that pull against each other can keep the antler still as well as a wall can.
test "whatever is held, travel only grows as the antler is seen to move" {
  set_time_limit(6m)
  tab = open_box()
  take_hold(tab, Hold.all[each(0..Hold.all.size)])
  tab.key_down(each("right", "down", "e"))
  wait(1500ms)
  for _ in 0..3 {
    (pose, travel) = (pose_of(tab), travel_of(tab))
    wait(100ms)
    expect travel_of(tab) == travel or pose_of(tab).distance_to(pose) > 10.0
  }
}
