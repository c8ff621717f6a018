// What the book keeps, and what it shows of that.
import json
import test_tabs { css, open_tab, wait }
import ./play/best { escape_of }
import ./play/packed { Packed }
import ./player {
  BoxSearches, save_best, season, free_the_bar, is_playing, open_box, open_with, reload, stars_of,
  verdict_of,
}
import ./rules/helpers { with_spur }
import ./rules/pose { Pose }
import ./searches { Searches }

with test_tabs, Searches = BoxSearches {}

test "a success enters the book, which outlasts the next season and a reload" {
  set_time_limit(2m)
  tab = open_box()
  expect stars_of(tab) == [0]
  free_the_bar(tab)
  expect stars_of(tab) == [3] and verdict_of(tab) == "A new best!"
  tab.click("Grow the next season")
  wait(1s)
  reload(tab)
  expect stars_of(tab) == [3, 0]
}

test "a solved season has one star unless its saved best is a clear escape from its antlers" {
  tab = open_with(season(6))
  expect stars_of(tab) == [1, 1, 1, 1, 1, 0]
  for number in 1..=6 {
    save_best(tab, number, if number == 3 { 500 } else { 300 })
  }

  expect stars_of(tab) == [3, 3, 2, 3, 3, 0]

  var jumping = escape_of(300, draft: season(2)).puzzle.tries()
  jumping.trail.insert(1, Pose { x: 0, y: 1200, turn: 0 })
  tab.store(:local, "best/2", json.encode(Packed.of(jumping)))
  tab.store(:local, "best/4", escape_of(300, draft: with_spur(season(4), 1)).text())
  tab.store(:local, "best/5", "[")
  reload(tab)
  expect stars_of(tab) == [3, 1, 2, 1, 1, 0] and is_playing(tab, 6)
}

test "a success that was saved with its try, before there was a book, becomes the best" {
  tab = open_with(season(2))
  tab.store(:local, "antlers", `{"draft":` + json.encode(season(2)) + `,"is_solved":true}`)
  tab.store(:local, "tries", json.encode(escape_of(500, draft: season(2)).puzzle.tries()))
  reload(tab)
  expect stars_of(tab) == [1, 2] and verdict_of(tab) == "A new best!"
}

test "a success doesn't replace a better one that another tab has made, heard of or not" {
  set_time_limit(2m)
  tab = open_with(season(2))
  better = escape_of(300, draft: season(2)).text()
  is_heard = each(false, true)
  solved = `{"draft":` + json.encode(season(2)) + `,"is_solved":true}`
  tab.store(:local, "antlers", solved, is_heard: is_heard)
  tab.store(:local, "best/2", better, is_heard: is_heard)
  tab.click("Hint")
  free_the_bar(tab)
  expect tab.stored(:local, "best/2") == better and stars_of(tab) == [1, 3]
  expect verdict_of(tab) == "Your best is still ★★★ in 300 mm."
}

test "New stags names the stars that would be lost, and empties the book only if that's agreed" {
  set_time_limit(2m)
  tab = open_with(season(3))
  save_best(tab, 1, 300)
  tab.click("New stags")
  expect tab.has_text(css("dialog"), "you'll lose 4 stars.")
  tab.press("escape")
  reload(tab)
  expect stars_of(tab) == [3, 1, 0]

  tab.click("New stags")
  tab.click("Begin again")
  wait(1s)
  expect stars_of(tab) == [0]
  reload(tab)
  expect stars_of(tab) == [0] and tab.stored(:local, "best/1") is none
}

test "if new stags fail to come, the book stays" {
  tab = open_with(season(2))
  save_best(tab, 1, 300)
  Searches.first_season.answer_next(:unavailable)
  tab.click("New stags")
  tab.click("Begin again")
  wait(1s)
  other = open_tab("/")
  wait(1s)
  expect stars_of(other) == [3, 0]
}
