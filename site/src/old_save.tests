// Plays an earlier season of real antlers, from a save that has no book, with the real search.
import test_tabs { css, wait }
import ./growing/seasons { first_season, next_season }
import ./player {
  follow_escape, open_with, pick_season, pose_of, reload, stars_of, travel_of, verdict_of,
}
import ./rules/pose { at_rest }
import ./rules/tangle { Draft }
import ./views/outline { outline }

with test_tabs

test "a season with no best has its own tines, par and hints, and its escape is its first best" {
  set_time_limit(15m)
  var drafts: List<Draft> = [first_season(104)]
  for seed in 10_401..=10_405 {
    drafts.push(next_season(drafts[drafts.size - 1], seed) else panic("pair 104 grows"))
  }

  third = drafts[2]
  tab = open_with(drafts[5])
  expect stars_of(tab) == [1, 1, 1, 1, 1, 0]
  pick_season(tab, 3)
  tab.click("Play again")
  tab.click("Hint")
  wait(3s)
  expect travel_of(tab) == ["0 mm", "574 mm"]
  expect third.escape[10..].has(pose_of(tab, ".ghost-antler"))
  expect tab.attribute(css(".ghost-antler path"), "d") == outline(third.loose.limbs())
  expect tab.attribute(css(".fixed .old-tines .bone"), "d") == outline(drafts[1].fixed.limbs())

  tab.click("Start over")
  wait(2s)
  follow_escape(tab, third.escape)
  expect verdict_of(tab) == "A new best!"
  figures = travel_of(tab)
  reload(tab)
  expect stars_of(tab) == [1, 1, 3, 1, 1, 0] and travel_of(tab) == figures
  pick_season(tab, 6)
  expect pose_of(tab) == at_rest and travel_of(tab) == ["0 mm", "568 mm"]
}
