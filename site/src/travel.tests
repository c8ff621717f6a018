import test_tabs { css, wait }
import ./growing/seasons { first_season, next_season }
import ./player { NoMoreSeasons, drag_by, numbers_in, open_box, open_with, reload, travel_of }
import ./rules/tangle { Tangle }
import ./searches { Searches }

with test_tabs, Searches = NoMoreSeasons {}

test "pair 104 has its pars, and its travel outlasts a reload but not Start over" {
  set_time_limit(4m)
  first = first_season(104)
  third = next_season(next_season(first, 10_401) else panic("it grows"), 10_402)
  expect Tangle.of(third else panic("it grows"))?.par() == 574

  tab = open_with(first)
  expect travel_of(tab) == ["0 mm", "534 mm"]
  drag_by(tab, 0.0, 100.0)
  drag_by(tab, 0.0, -100.0)
  expect travel_of(tab) == ["20 mm", "534 mm"]
  reload(tab)
  expect travel_of(tab) == ["20 mm", "534 mm"]
  tab.click("Start over")
  expect travel_of(tab) == ["0 mm", "534 mm"]
}

test "the tip is marked during play" {
  tab = open_box()
  drag_by(tab, 0.0, 300.0)
  wait(1s)
  [x, y] = numbers_in(tab.attribute(css(".stage .here"), "transform") else "")[..]
    else panic("it's at a point")
  expect x.is_near(700.0, 10.0) and y.is_near(300.0, 10.0)
}
