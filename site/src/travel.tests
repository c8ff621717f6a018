import test_tabs { css, wait }
import ./growing/seasons { first_season, next_season }
import ./player {
  NoMoreSeasons, drag_by, free_the_bar, numbers_in, open_box, open_with, reload, travel_of,
}
import ./rules/helpers { pair_104_draft, pair_106_draft }
import ./rules/tangle { Tangle }
import ./searches { Searches }

with test_tabs, Searches = NoMoreSeasons {}

test "pair 104 has its pars, and its travel outlasts a reload but not Start over" {
  set_time_limit(4m)
  first = first_season(104)
  expect first == pair_104_draft()
  third = next_season(next_season(first, 10_401) else panic("it grows"), 10_402)
  expect Tangle.of(third else panic("it grows"))?.par() == 574

  tab = open_with(first)
  expect travel_of(tab) == ["0 mm", "534 mm"]
  drag_by(tab, 0.0, 100.0)
  drag_by(tab, 0.0, -100.0)
  expect travel_of(tab) == ["20 mm", "534 mm"]
  reload(tab)
  expect travel_of(tab) == ["20 mm", "534 mm"]
  tab.click("Start over")
  expect travel_of(tab) == ["0 mm", "534 mm"]
}

test "the limit for three stars is rounded down when par is odd" {
  set_time_limit(2m)
  tab = open_with(pair_106_draft())
  expect travel_of(tab) == ["0 mm", "595 mm"]
  expect tab.texts(css(".offer"))
    == ["Three for no hint, and 892 mm or less of travel by the ringed tip"]
}

test "the tip is marked during play" {
  tab = open_box()
  drag_by(tab, 0.0, 300.0)
  wait(1s)
  [x, y] = numbers_in(tab.attribute(css(".stage .tip"), "transform") else "")[..]
    else panic("it's at a point")
  expect x.is_near(700.0, 10.0) and y.is_near(300.0, 10.0)
}

// The bar's end goes round 110 mm and up 177, and the last step may take it up to 6 further. The
// stag then steps back 130.
fn is_direct_travel(text: Str) -> Bool { (numbers_in(text).first() else 0.0).is_near(293.0, 7.0) }

test "an escape shows its stars and travel, to which the stag's stepping back adds nothing" {
  set_time_limit(2m)
  tab = open_box()
  free_the_bar(tab)
  [stars, travel, par] = travel_of(tab)[..] else panic("there are three figures")
  expect stars == "★★★" and is_direct_travel(travel) and par == "290 mm"
}

test "a hint costs this try its stars, even after a reload, and no other try" {
  set_time_limit(2m)
  starts_over = each(false, true)
  tab = open_box()
  tab.click("Hint")
  reload(tab)
  if starts_over { tab.click("Start over") }
  free_the_bar(tab)
  expect travel_of(tab)[0] == if starts_over { "★★★" } else { "★☆☆" }
}

test "a try that was saved before hints were counted has had none" {
  set_time_limit(2m)
  tab = open_box()
  drag_by(tab, 0.0, 900.0)
  wait(1s)
  tries = tab.stored(:local, "tries") else ""
  expect tries.contains(`,"is_hinted":false`)
  tab.store(:local, "tries", tries.replace(`,"is_hinted":false`, ""))
  reload(tab)
  drag_by(tab, 0.0, -900.0)
  free_the_bar(tab)
  expect travel_of(tab)[0] == "★★☆"
}
