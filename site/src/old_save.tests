// Opens real antlers, as earlier versions of the page saved them.
import json { Json }
import test_tabs { css, open_blank_tab, role, wait }
import ./growing/seasons { first_season, next_season }
import ./player {
  NoMoreSeasons, follow_escape, open_with, pick_season, pose_of, reload, stars_of, travel_of,
  verdict_of,
}
import ./rules/pose { at_rest }
import ./rules/tangle { Draft }
import ./searches { Searches }
import ./views/outline { outline }

with test_tabs

// The save has no book, and the search is the real one.
test "a season with no best has its own tines, par and hints, and its escape is its first best" {
  set_time_limit(15m)
  var drafts: List<Draft> = [first_season(104)]
  for seed in 10_401..=10_405 {
    drafts.push(next_season(drafts[drafts.size - 1], seed) else panic("pair 104 grows"))
  }

  third = drafts[2]
  tab = open_with(drafts[5])
  expect stars_of(tab) == [1, 1, 1, 1, 1, 0]
  pick_season(tab, 3)
  tab.click("Play again")
  tab.click("Hint")
  wait(3s)
  expect travel_of(tab) == ["0 mm", "574 mm"]
  expect third.escape[10..].has(pose_of(tab, ".ghost-antler"))
  expect tab.attribute(css(".ghost-antler path"), "d") == outline(third.loose.limbs())
  expect tab.attribute(css(".fixed .old-tines .bone"), "d") == outline(drafts[1].fixed.limbs())

  tab.click("Start over")
  wait(2s)
  follow_escape(tab, third.escape)
  expect verdict_of(tab) == "A new best!"
  figures = travel_of(tab)
  reload(tab)
  expect stars_of(tab) == [1, 1, 3, 1, 1, 0] and travel_of(tab) == figures
  pick_season(tab, 6)
  expect pose_of(tab) == at_rest and travel_of(tab) == ["0 mm", "568 mm"]
}

data Stored { local: Map<Text, Text>, session: Map<Text, Text> }
Stored is Json

// What Chromium held after this play on pair 104, in January 2027: season 1 solved with three
// stars, a drag of 10 mm and a hint in season 2, and a drag of 4 mm in a repeat of season 1.
const stored_json: [u8] = embed "old_save.json"

test "a season, its tries, a best and a repeat all open as they were saved"
    with Searches = NoMoreSeasons {} {
  set_time_limit(2m)
  stored = json.try_decode<Stored>(stored_json.utf8_lossy()) else panic("it has both areas")
  tab = open_blank_tab()
  for key, text in stored.local { tab.store(:local, key, text) }
  for key, text in stored.session { tab.store(:session, key, text) }
  tab.visit("/")
  wait(1s)
  expect tab.texts(css(".season")) == ["Season 1 · Brockets"]
  expect tab.has_text(role(:status), "Here they are again") and travel_of(tab)[0] == "4 mm"
  expect tab.texts(css(".to-beat")) == ["Your best is ★★★ in 542 mm."] and stars_of(tab) == [3, 0]

  pick_season(tab, 2)
  expect travel_of(tab)[0] == "10 mm"
  expect tab.texts(css(".offer")) == ["This try will earn one star, since you've had a hint"]
}
