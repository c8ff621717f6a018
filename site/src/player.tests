import json { Json }
import test_tabs { BrowserTab, css, open_blank_tab, role, wait }
import ./growing/seasons { next_season }
import ./play/best { escape_of }
import ./play/hand { knob_place }
import ./play/packed { packed_text }
import ./play/saved { Tries }
import ./rules/helpers { box_draft, pair_104_draft, season_after }
import ./rules/pose { Pose }
import ./rules/tangle { Draft }
import ./searches { Searches }

// Grows the bar in its box. While `is_slow`, a later season's search doesn't end. That's costly to
// simulate, so keep it brief.
pub data BoxSearches { is_slow: Bool = false }

pub BoxSearches is Searches {
  fn first_season(self) -> Searches.first_season { :found(box_draft()) }

  fn next_season(self, last: Draft) -> Searches.next_season {
    if @is_slow { :timed_out } else { :found(season_after(last)) }
  }

  fn escape_from(self, _draft: Draft) -> Searches.escape_from { :not_found }
}

// For tests that don't go on to another season, which a real search would only hold up.
pub data NoMoreSeasons {}

pub NoMoreSeasons is Searches {
  fn first_season(self) -> Searches.first_season { :unavailable }
  fn next_season(self, _last: Draft) -> Searches.next_season { :full_grown }
  fn escape_from(self, _draft: Draft) -> Searches.escape_from { :not_found }
}

// A tab that has all this in its storage, and hasn't opened the page yet.
pub fn tab_with(
  draft: Draft,
  is_solved: Bool = false,
  tries: Tries? = none,
  bests: [Tries] = [],
) -> BrowserTab {
  tab = open_blank_tab()
  tab.store(:local, "antlers", json.encode(Saved { draft, is_solved }))
  if tries is some(saved) { tab.store(:local, "tries", json.encode(saved)) }
  for best in bests {
    tab.store(:local, "best/{best.draft.season}", packed_text(best))
  }

  tab
}

// Opens the page with this tangle saved in it.
pub fn open_with(draft: Draft, is_solved: Bool = false) -> BrowserTab {
  tab = tab_with(draft, is_solved: is_solved)
  tab.visit("/")
  wait(1s)
  tab
}

// Opens the page as if the antler had been steered through exactly these poses.
pub fn open_after(draft: Draft, trail: [Pose]) -> BrowserTab {
  tab = tab_with(draft, tries: Tries { draft, abandoned: [], trail })
  tab.visit("/")
  wait(3s)
  tab
}

// The bar in its box is small enough to work out by hand.
pub fn open_box() -> BrowserTab { open_with(box_draft()) }

// It looks before a replay has begun to play by itself.
pub fn reload(tab: BrowserTab) {
  tab.reload()
  wait(500ms)
}

// What a reload should show, given that it forgets the moves.
pub fn screen_without_moves(tab: BrowserTab) -> Text {
  tab.screen().replace("[Back]", "[Back, disabled]")
}

// A success that's saved without its tries goes straight on to the next season.
pub fn reload_without_tries(tab: BrowserTab) {
  tab.store(:local, "tries", none)
  tab.reload()
}

pub fn numbers_in(text: Str) -> List<F64> {
  text.replace("(", " ").replace(")", " ").words().list().filter_map(word => word.to_float())
}

// The pose at which a group is drawn.
pub fn pose_of(tab: BrowserTab, selector: Str = ".loose.antler") -> Pose {
  transform = tab.attribute(css(selector), "transform") else panic("it has no transform")
  [x, y, degrees] = numbers_in(transform)[..] else panic("the transform has another form")
  Pose {
    x: x.to_int_clamped(),
    y: y.to_int_clamped(),
    turn: (degrees * 100.0).round().to_int_clamped(),
  }
}

pub fn point_at(tab: BrowserTab, x: F64, y: F64) { tab.point_at(css(".stage"), x, y) }

// Drags the antler by this much, in one move of the pointer.
pub fn drag_by(tab: BrowserTab, x: F64, y: F64) {
  point_at(tab, 0.0, 1500.0)
  tab.pointer_down()
  point_at(tab, x, 1500.0 + y)
  wait(600ms)
  tab.pointer_up()
}

// Takes hold of the knob and pulls it 45 mm to the left, without letting go.
pub fn pull_knob(tab: BrowserTab) {
  point_at(tab, knob_place.x, knob_place.y)
  tab.pointer_down()
  point_at(tab, knob_place.x - 450.0, knob_place.y)
}

pub fn hold_key(tab: BrowserTab, key: Str, time: Duration) {
  tab.key_down(key)
  wait(time)
  tab.key_up(key)
  wait(200ms)
}

// Holds the bar by its middle while the keys stand it on end, and then lifts it out of the box.
pub fn free_the_bar(tab: BrowserTab) {
  start = pose_of(tab).center()
  point_at(tab, start.x, start.y)
  tab.pointer_down()
  hold_key(tab, "e", 3900ms)
  point_at(tab, start.x, -3000.0)
  wait(1200ms)
  tab.pointer_up()
}

// The tests spell out the save for themselves, so that they notice if the page's own changes.
data Saved { draft: Draft, is_solved: Bool }
Saved is Json

pub fn saved_draft(tab: BrowserTab) -> Draft {
  saved =
    json.try_decode<Saved>(tab.stored(:local, "antlers") else "") else panic("no tangle is saved")
  saved.draft
}

pub fn is_playing(tab: BrowserTab, season: Int) -> Bool {
  tab.count(css(".knob")) == 1
    and tab.count(role(:alert)) == 0
    and tab.texts(css(".season"))[0].starts_with("Season {season} ")
    and saved_draft(tab).season == season
}

// Steers along an escape as a person with a mouse would, by dragging and turning the wheel. An
// escape ends where the antlers are only just free, and steering only comes near each pose. So to
// be sure of freeing it, the antler is then pulled 30 mm further from the other.
pub fn follow_escape(tab: BrowserTab, escape: [Pose]) {
  end = escape[escape.size - 1]
  start = pose_of(tab).center()
  point_at(tab, start.x, start.y)
  tab.pointer_down()
  for pose in escape + [Pose { ..end, x: end.x - 300 }] {
    if tab.count(css(".knob")) == 0 { break }
    point_at(tab, F64(pose.x), F64(pose.y))
    tab.scroll_by(css(".stage"), 0.0, (pose_of(tab).radians() - pose.radians()) * 2000.0)
    wait(50ms)
  }

  tab.pointer_up()
  wait(1s)
}

// Solves season 1 of pair 104, once `second` has been found to follow it.
pub fn solve_pair_104(second: Draft, is_hinted: Bool = false) -> BrowserTab {
  Searches.next_season.answer_next(:found(second))
  tab = open_with(pair_104_draft())
  if is_hinted { tab.click("Hint") }
  follow_escape(tab, pair_104_draft().escape)
  expect stars_of(tab) == [if is_hinted { 1 } else { 3 }]
  tab
}

pub fn grow(tab: BrowserTab) {
  tab.click("Grow the next season")
  wait(2s)
}

// The travel and par that are on show, after the stars if there are any.
pub fn travel_of(tab: BrowserTab) -> List<Text> { tab.texts(css(".travel dd")) }

pub data ShownMap { travel: List<Text>, figures: List<Text>, drawing: List<Text?> }

// The figures of an escape, and all that its map draws of the tries.
pub fn map_of(tab: BrowserTab) -> ShownMap {
  drawn = [(".visited", "points"), (".escape", "points")]
    + if tab.count(css(".map .marker")) > 0 {
      [(".dead-end", "points"), (".marker", "transform")]
    } else {
      []
    }

  ShownMap {
    travel: travel_of(tab),
    figures: tab.texts(css(".figures dd")),
    drawing: drawn.map(((part, attribute)) => tab.attribute(css(".map {part}"), attribute)),
  }
}

// How many stars the book shows for each season.
pub fn stars_of(tab: BrowserTab) -> List<Int> {
  stars = tab.texts(css(".record .star-row")).map(row => row.split_text("★").list().size - 1)
  expect tab.texts(css(".total")) == ["{stars.sum().with_noun("star", "stars")} in all"]
  stars
}

pub fn verdict_of(tab: BrowserTab) -> Text { tab.texts(css(".verdict > :first-child")).join("") }

// The bar in its box, which is the same in each season up to this one.
pub fn season(number: Int) -> Draft { Draft { ..box_draft(), season: number } }

// Grows pair 104 by a season, with the real search.
pub fn pair_104_after(last: Draft) -> Draft {
  next_season(last, 10_400 + last.season) else panic("pair 104 grows")
}

// It's heard as another tab's.
pub fn save_best(tab: BrowserTab, number: Int, travel: Int) {
  tab.store(:local, "best/{number}", escape_of(travel, draft: season(number)).text())
  wait(100ms)
}

pub fn pick_season(tab: BrowserTab, number: Int) {
  tab.click("Season {number}")
  wait(300ms)
}

// Leaves room for this many characters at the most, of the five million that Chromium allows.
pub fn fill_storage(tab: BrowserTab, room: Int = 1000) {
  used = tab.stored_keys(:local).sum(key => key.size + (tab.stored(:local, key)?.size else 0))
  tab.store(:local, "filler", "x".repeat(5 * 1024 * 1024 - used - room))
}
