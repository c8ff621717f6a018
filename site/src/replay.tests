import test_tabs { BrowserTab, css, role, wait }
import ./player { drag_by, free_the_bar, numbers_in, open_box, pose_of }
import ./rules/helpers { bar_and_box, measured_room }
import ./rules/pose { at_rest }

with test_tabs

// Pushes the bar down to the floor and brings it back, before freeing it.
fn solved_after_a_dead_end() -> BrowserTab {
  tab = open_box()
  drag_by(tab, 0.0, 2000.0)
  drag_by(tab, 0.0, -930.0)
  free_the_bar(tab)
  tab
}

fn figures(tab: BrowserTab) -> List<F64> {
  tab.texts(css(".figures dd")).filter_map(text => text.replace("°", "").to_float())
}

fn numbers_of(tab: BrowserTab, selector: Str, attribute: Str) -> List<F64> {
  numbers_in(tab.attribute(css(selector), attribute) else panic("it has no such attribute"))
}

test "freeing the antler ends the play, and a clean escape has no dead ends" {
  set_time_limit(2m)
  tab = open_box()
  expect tab.count(css(".knob")) == 1 and tab.count(css(".map")) == 0
  free_the_bar(tab)
  expect tab.texts(role(:status)) == ["Free! Both stags are much obliged."]
  expect tab.count(css(".knob")) == 0 and tab.count(css(".map .marker")) == 0

  [dead_ends, twisted, replayed] = figures(tab)[..] else panic("there are three figures")
  expect dead_ends == 0.0 and twisted.is_near(90.0, 2.0) and replayed.is_near(90.0, 2.0)

  wait(10s)
  resting = pose_of(tab)
  drag_by(tab, 0.0, 1000.0)
  tab.press("q")
  wait(1s)
  expect pose_of(tab) == resting
}

// The map follows the bar's right end, which starts at (700, 0) and is at (700, 931) on the floor.
test "the map marks the dead end where it was, and the way out doesn't go there" {
  set_time_limit(2m)
  tab = solved_after_a_dead_end()
  expect figures(tab)[0] == 1.0
  marker = numbers_of(tab, ".map .marker", "transform")
  expect marker[0].is_near(700.0, 15.0) and marker[1].is_near(931.0, 15.0)
  expect numbers_of(tab, ".map .dead-end", "points").any(number => number > 915.0)

  escape = numbers_of(tab, ".map .escape", "points")
  expect escape[..2] == [700.0, 0.0] and escape[escape.size - 1] < -1060.0
  expect escape.all(number => number < 800.0)
}

test "a dead end can be looked at again" {
  set_time_limit(2m)
  tab = solved_after_a_dead_end()
  tab.click("Dead end 1")
  wait(5s)
  expect pose_of(tab).y is 915..=936 and pose_of(tab).turn == 0
  tab.click("Dead end 1")
  expect pose_of(tab).y < -1700
}

test "the replay goes from locked to free in small clear steps" {
  set_time_limit(2m)
  tab = solved_after_a_dead_end()
  end = pose_of(tab)
  tab.type("Position in the replay", "0")
  expect pose_of(tab) == at_rest

  tab.click("Replay")
  var last = at_rest
  for _ in 0..60 {
    wait(100ms)
    here = pose_of(tab)
    expect last.distance_to(here) < 220.0
      and here.y < 200
      and measured_room(bar_and_box, here) > 0.0
    last = here
  }

  expect last == end
}

test "the replay plays by itself, unless the player prefers less motion" {
  set_time_limit(2m)
  is_reduced = each(false, true)
  tab = open_box()
  tab.set_reduced_motion(is_reduced)
  free_the_bar(tab)
  wait(1500ms)
  expect (pose_of(tab).y < -1700) == is_reduced
}

test "starting over puts the antler back, and the map remembers the try" {
  set_time_limit(2m)
  tab = open_box()
  expect tab.is_disabled("Start over")
  for _ in 0..2 {
    tab.click("Twist left")
    wait(200ms)
  }

  expect pose_of(tab).turn is -810..=-790
  drag_by(tab, 0.0, 2000.0)
  tab.click("Start over")
  expect pose_of(tab) == at_rest and tab.is_disabled("Start over")

  free_the_bar(tab)
  expect figures(tab)[0] == 1.0 and figures(tab)[1].is_near(98.0, 2.0)
  expect tab.count(css(".map .visited")) == 2
}
