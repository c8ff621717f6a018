import test_tabs { css, wait }
import ./player { drag_by, hold_key, open_box, open_with, point_at, pose_of, pull_knob, season }
import ./rules/pose { at_rest }

with test_tabs

test "a drag slides the antler by as much as the pointer moves" {
  tab = open_box()
  drag_by(tab, 150.0, -400.0)
  expect pose_of(tab).x is 135..=165 and pose_of(tab).y is -415..=-385 and pose_of(tab).turn == 0
  expect tab.count(css(".contact")) == 0
}

test "a flick right across the stage stops at the wall, and shows where it's touching" {
  tab = open_box()
  drag_by(tab, 3500.0, 0.0)
  expect pose_of(tab).x is 229..=236
  expect tab.count(css(".contact")) == 1
  expect tab.attribute(css(".contact"), "cx") is some(x)
    and (x.to_float() else 0.0).is_near(965.0, 10.0)
}

test "the antler stays put once it's let go" {
  tab = open_box()
  drag_by(tab, 0.0, 300.0)
  resting = pose_of(tab)
  point_at(tab, -2000.0, -2000.0)
  wait(1s)
  expect pose_of(tab) == resting
}

// Seen from the hinge, the knob goes from 6.3 degrees left of upright to 10.6.
test "dragging the knob twists the antler" {
  tab = open_box()
  pull_knob(tab)
  wait(500ms)
  tab.pointer_up()
  expect pose_of(tab).turn is -460..=-400
}

test "the wheel twists the antler, each way" {
  tab = open_box()
  tab.scroll_by(css(".stage"), 0.0, 100.0)
  wait(500ms)
  expect pose_of(tab).turn is -295..=-275
  tab.scroll_by(css(".stage"), 0.0, -200.0)
  wait(500ms)
  expect pose_of(tab).turn is 275..=295
}

test "two fingers twist it, and a touch that's interrupted lets go" {
  tab = open_box()
  tab.finger_down(css(".stage"), -1000.0, 0.0, finger: 1)
  tab.finger_down(css(".stage"), 1000.0, 0.0, finger: 2)
  tab.finger_move(css(".stage"), -1000.0, -364.0, finger: 1)
  tab.finger_move(css(".stage"), 1000.0, 364.0, finger: 2)
  wait(500ms)
  expect pose_of(tab).turn is 1900..=2100 and tab.count(css(".stage.held")) == 1
  tab.cancel_touch()
  expect tab.count(css(".stage.held")) == 0
}

test "each key moves the antler its own way, for as long as it's held" {
  (key, across, down) = each(("left", -1, 0), ("d", 1, 0), ("w", 0, -1), ("down", 0, 1))
  tab = open_box()
  hold_key(tab, key, 200ms)
  moved = pose_of(tab)
  expect (moved.x - across * 190).abs() < 25 and (moved.y - down * 190).abs() < 25
  wait(1s)
  expect pose_of(tab) == moved
}

test "Q and E twist it, and the browser's shortcuts don't" {
  tab = open_box()
  tab.press("ctrl+e")
  wait(200ms)
  expect pose_of(tab) == at_rest
  hold_key(tab, "q", 100ms)
  expect pose_of(tab).turn < -200
  hold_key(tab, "e", 300ms)
  expect pose_of(tab).turn > 200
}

test "each twist button turns the antler four degrees its own way" {
  (button, turn) = each(("Twist left", -400), ("Twist right", 400))
  tab = open_box()
  tab.click(button)
  wait(300ms)
  expect (pose_of(tab).turn - turn).abs() <= 5
}

test "a key that's down when the player leaves the tab is let go" {
  tab = open_box()
  tab.key_down("down")
  wait(100ms)
  tab.hide()
  tab.show()
  left_at = pose_of(tab)
  wait(500ms)
  expect left_at.y > 0 and pose_of(tab) == left_at
}

test "a key stops though a menu or a question has opened since it was pressed" {
  tab = open_with(season(2))
  tab.key_down("down")
  if each(false, true) {
    tab.fire_event(css(".stage"), "contextmenu")
  } else {
    tab.click("New stags")
    tab.key_up("down")
  }

  wait(200ms)
  left_at = pose_of(tab)
  wait(300ms)
  expect 0 < left_at.y < 500 and pose_of(tab) == left_at
}

test "two keys for the same slide go no faster than one, until the last is let go" {
  tab = open_box()
  for key in ["s", "down"] { tab.key_down(key) }
  wait(200ms)
  tab.key_up("s")
  wait(200ms)
  tab.key_up("down")
  wait(500ms)
  expect (pose_of(tab).y - 352).abs() < 25
}

// A trackpad reports a slow scroll a pixel at a time.
test "a slow scroll twists the antler" {
  set_time_limit(2m)
  tab = open_box()
  for _ in 0..20 {
    tab.scroll_by(css(".stage"), 0.0, 1.0)
    wait(20ms)
  }

  expect pose_of(tab).turn is -60..=-45
}

// In 300 ms and a tap's 40, a key slides the antler 272 or twists it 7.8 degrees. The wheel's 40
// pixels are 1.15 degrees. The pointer holds the bar's middle, where a twist moves it least.
test "the antler goes as far as it's asked, however finely that's divided" {
  set_time_limit(4m)
  (frame_rate, pixels) = each((60, 2), (144, 1), (360, 40), (500, 5))
  tab = open_box()
  tab.set_frame_rate(frame_rate)
  hold_key(tab, "s", 300ms)
  slid = pose_of(tab)
  expect (slid.y - 272).abs() <= 20

  point_at(tab, 0.0, F64(slid.y))
  tab.pointer_down()
  hold_key(tab, "e", 300ms)
  twisted = pose_of(tab)
  expect (twisted.turn - 779).abs() <= 45

  for _ in 0..40 / pixels {
    tab.scroll_by(css(".stage"), 0.0, F64(pixels))
    wait(20ms)
  }

  expect (twisted.turn - pose_of(tab).turn - 115).abs() <= 15
}
