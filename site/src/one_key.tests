// Holds one key at a time in the page, on tangles from the real search.
import test_tabs { css }
import ./growing/seasons { first_season, next_season }
import ./player { NoMoreSeasons, hold_key, open_with, pose_of }
import ./rules/pose { at_rest }
import ./rules/tangle { Draft }
import ./searches { Searches }

with test_tabs, Searches = NoMoreSeasons {}

fn expect_no_key_frees(draft: Draft) {
  tab = open_with(draft)
  for key in ["q", "e", "left", "right", "up", "down"] {
    hold_key(tab, key, 30s)
    expect tab.count(css(".knob")) == 1 and pose_of(tab) != at_rest
    tab.click("Start over")
  }

  tab.close()
}

test "no one key frees a first season" {
  set_time_limit(20m)
  expect_no_key_frees(first_season(each(101..=112)))
}

test "no one key frees a later season" {
  set_time_limit(10m)
  var draft = first_season(108)
  for seed in 10_801..=10_803 {
    draft = next_season(draft, seed) else panic("young antlers stopped growing")
    expect_no_key_frees(draft)
  }
}
