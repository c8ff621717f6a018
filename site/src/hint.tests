import test_tabs { css, wait }
import ./player { drag_by, open_box, pose_of }
import ./rules/pose { at_rest }

with test_tabs

test "a hint acts out the next moves with a ghost, and leaves the antler alone" {
  tab = open_box()
  expect tab.count(css(".ghost-antler")) == 0
  tab.click("Hint")
  wait(1s)
  expect pose_of(tab, ".ghost-antler").turn is 1500..=2100
  wait(2s)
  expect pose_of(tab, ".ghost-antler").turn == 3600 and pose_of(tab) == at_rest
  wait(4s)
  expect tab.count(css(".ghost-antler")) == 0
}

test "starting over puts the hint away" {
  tab = open_box()
  drag_by(tab, 0.0, 500.0)
  tab.click("Hint")
  expect pose_of(tab, ".ghost-antler") == pose_of(tab)
  tab.click("Start over")
  wait(100ms)
  expect tab.count(css(".ghost-antler")) == 0
}
