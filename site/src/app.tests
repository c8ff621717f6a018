import test_tabs { BrowserTab, becomes_true, css, open_tab, role, wait }
import ./player {
  follow_escape, free_the_bar, hold_key, open_box, open_with, point_at, pose_of, saved_draft,
}
import ./rules/antler { Tine }
import ./rules/helpers { box_draft, full_grown_draft, rod, with_tine }
import ./rules/pose { Pose, at_rest }
import ./rules/tangle { Draft }
import ./views/outline { outline }

with test_tabs

fn season_of(tab: BrowserTab) -> List<Text> { tab.texts(css(".season")) }

fn shape_of(tab: BrowserTab, group: Str) -> Text {
  tab.attribute(css("{group} .bone"), "d") else ""
}

test "a first visit grows a pair of antlers, and a reload brings back the same ones" {
  set_time_limit(2m)
  tab = open_tab("/")
  wait(1s)
  draft = saved_draft(tab)
  tab.reload()
  wait(1s)
  expect season_of(tab) == ["Season 1 · Brockets"]
  expect shape_of(tab, ".fixed .old-tines") == outline(draft.fixed.limbs())
  expect shape_of(tab, ".loose .old-tines") == outline(draft.loose.limbs())
}

test "a real tangle can be solved by hand, and then grows into a harder one" {
  set_time_limit(4m)
  tab = open_tab("/")
  wait(1s)
  first = saved_draft(tab)
  follow_escape(tab, first.escape)
  expect tab.texts(role(:status)) == ["Free! Both stags are much obliged."]

  tab.click("Grow the next season")
  wait(3s)
  second = saved_draft(tab)
  expect season_of(tab) == ["Season 2 · Spayads"] and pose_of(tab) == at_rest
  expect tab.count(css(".record li")) == 2
  expect tab.attribute(css(".record li:first-child .loose"), "d") == outline(first.loose.limbs())
  expect tab.attribute(css(".record li:last-child .fixed"), "d") == outline(second.fixed.limbs())
  expect second.easing > first.easing and tab.count(css(".map")) == 0
  for (group, before, after) in [
    (".loose", first.loose, second.loose),
    (".fixed", first.fixed, second.fixed),
  ] {
    added = after.tines[before.tines.size..].flat_map(tine => tine.limbs)
    expect shape_of(tab, "{group} .old-tines") == outline(before.limbs())
    expect added.size > 0 and shape_of(tab, "{group} .new-tines") == outline(added)
  }
}

// Nothing can be added to the box that would make it need a kilometer of easing.
fn full_grown_box() -> Draft { Draft { ..box_draft(), season: 9, easing: 1_000_000 } }

test "antlers that can't get harder are shed, and a reload doesn't forget the success" {
  set_time_limit(2m)
  tab = open_with(full_grown_box())
  expect season_of(tab) == ["Season 9 · Monarchs"]
  free_the_bar(tab)
  for _ in 0..2 {
    tab.reload()
    wait(1s)
    tab.click("Grow the next season")
    expect tab.has_text(role(:status), "full growth") and tab.count(css(".knob")) == 0
  }

  tab.click("Begin with young stags")
  tab.click("Begin again")
  wait(1s)
  expect season_of(tab) == ["Season 1 · Brockets"] and saved_draft(tab).season == 1
}

// The search is random, but gets the same seed in every run of a page test.
test "the real search gives up on real antlers once they're full grown" {
  set_time_limit(4m)
  tab = open_with(full_grown_draft(), is_solved: true)
  expect tab.has_text(role(:status), "full growth") and season_of(tab) == ["Season 14 · Monarchs"]
  expect saved_draft(tab) == full_grown_draft()
}

test "new stags are asked about first, if there's progress to lose" {
  set_time_limit(2m)
  tab = open_with(full_grown_box())
  tab.click("New stags")
  tab.press("escape")
  expect saved_draft(tab).season == 9
  tab.click("New stags")
  tab.click("Begin again")
  wait(1s)
  expect saved_draft(tab).season == 1 and tab.count(css(".knob")) == 1
}

test "a saved tangle isn't offered unless its escape holds up" {
  set_time_limit(2m)
  draft = full_grown_box()
  tab = open_with(Draft { ..draft, escape: [draft.escape[0], Pose { x: 5000, y: 0, turn: 0 }] })
  expect season_of(tab) == ["Season 1 · Brockets"] and saved_draft(tab).fixed != draft.fixed
}

test "the footer counts the tines of both antlers, but not their beams" {
  draft = box_draft()
  spur = Tine { season: 1, limbs: [rod((1000, 0), (1400, 0))] }
  tab = open_with(Draft { ..draft, fixed: with_tine(with_tine(draft.fixed, spur), spur) })
  expect tab.texts(css("footer > p"))
    == ["2 tines, and about 10 mm of easing to get them past each other"]
}

test "the page fits a phone, while playing and afterward" {
  set_time_limit(2m)
  tab = open_box()
  tab.resize(360, 700)
  expect not tab.overflows_horizontally(css("html"))
  expect tab.bounding_box("Hint").y < 700.0
  free_the_bar(tab)
  expect tab.count(css(".map")) == 1 and not tab.overflows_horizontally(css("html"))
}

test "asking for new stags as the antlers part doesn't solve the new tangle" {
  set_time_limit(2m)
  tab = open_box()
  point_at(tab, 0.0, 0.0)
  tab.pointer_down()
  hold_key(tab, "e", 3900ms)
  point_at(tab, 0.0, -3000.0)
  expect becomes_true(1s, () => tab.count(css(".knob")) == 0)
  tab.pointer_up()
  tab.click("New stags")
  tab.click("Begin again")
  wait(2s)
  expect tab.count(css(".knob")) == 1 and pose_of(tab) == at_rest
}

test "no run of clicks, keys and reloads breaks the page" {
  set_time_limit(4m)
  open_box().run_random_steps(25)
}
