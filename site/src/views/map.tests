import random
import test_tabs { BrowserTab, css, wait }
import ../play/push { Push }
import ../play/puzzle { Puzzle, push_once }
import ../player { NoMoreSeasons, numbers_in, pose_of, tab_with }
import ../rules/helpers { full_grown_draft }
import ../rules/pose { hinge }
import ../searches { Searches }

with test_tabs, Searches = NoMoreSeasons {}

// Each try goes some of the way out, and then strays. Every third one strays from the very start.
fn solved_after_straying(tries: Int) -> Puzzle {
  draft = full_grown_draft()
  var puzzle = Puzzle.resumed(draft) else panic("the search checked its escape")
  var rng = random.new(1)
  for i in 0..tries {
    for pose in draft.escape[1..if i % 3 == 0 { 1 } else { 1 + rng.below(60) }] {
      expect puzzle.go_straight_to(pose)
    }

    for _ in 0..3 {
      (slide, twist) = (Vector.toward(rng.float() * 6.3) * 60.0, (rng.float() - 0.4) * 0.02)
      for _ in 0..12 {
        _ = push_once(edit puzzle, Push { slide, twist, pivot: puzzle.trail.end().locate(hinge) })
      }
    }

    puzzle.start_over()
  }

  for pose in draft.escape[1..] { expect puzzle.go_straight_to(pose) }
  puzzle
}

fn open_map(puzzle: Puzzle, width: Int) -> BrowserTab {
  tab = tab_with(puzzle.tangle.draft, is_solved: true, tries: puzzle.tries())
  tab.resize(width, 800)
  tab.set_reduced_motion(true)
  tab.visit("/")
  wait(1s)
  tab
}

test "among many dead ends, no marker covers another or a label, and each can be picked" {
  set_time_limit(5m)
  puzzle = solved_after_straying(70)
  dead_ends = puzzle.review().dead_ends
  expect dead_ends.size >= 20
  expect dead_ends.count(dead_end => dead_end.furthest.distance_to(puzzle.trail.start()) < 400.0)
    >= 3

  tab = open_map(puzzle, each(1280, 390))
  expect tab.texts(css(".map .landmark text")) == ["Locked", "Free"]
  boxes = tab.bounding_boxes(css(".map .marker, .map .landmark text"))
  expect boxes.size == dead_ends.size + 2
  for i, box in boxes { expect not boxes[..i].any(other => other.overlaps(box)) }

  for i, dead_end in dead_ends {
    tab.click(css(".map .marker", text: "{i + 1}"))
    expect pose_of(tab) == dead_end.furthest

    // Its line leads from the dead end's own place to its marker.
    line = numbers_in(tab.attribute(css(".pin.chosen .leader"), "points") else "")
    marker = numbers_in(tab.attribute(css(".marker.chosen"), "transform") else "")
    spot = dead_end.furthest.locate(puzzle.tangle.marked_tip().center())
    expect line == [spot.x.round(), spot.y.round(), marker[0], marker[1]]
  }
}

test "the enlarged map is larger, fits the window, and has dead ends that can be picked" {
  set_time_limit(5m)
  puzzle = solved_after_straying(30)
  dead_ends = puzzle.review().dead_ends
  width = each(1280, 390)
  tab = open_map(puzzle, width)
  small = tab.bounding_box(css(".map .escape"))
  tab.click("Enlarge the map")
  wait(1s)
  large = tab.bounding_box(css("dialog .escape"))
  expect max(large.width, large.height) > 1.5 * max(small.width, small.height)

  boxes = tab.bounding_boxes(css("dialog .marker, dialog .landmark text"))
  expect dead_ends.size >= 10 and boxes.size == dead_ends.size + 2
  for i, box in boxes {
    expect not boxes[..i].any(other => other.overlaps(box))
    expect not tab.bounding_boxes(css("dialog button")).any(button => button.overlaps(box))
    expect 0.0 < box.x < F64(width) - box.width and 0.0 < box.y < 800.0 - box.height
  }

  for i, dead_end in dead_ends {
    tab.click(css("dialog .marker", text: "{i + 1}"))
    expect pose_of(tab, "dialog .mover") == dead_end.furthest and pose_of(tab) == dead_end.furthest
  }

  tab.click("Zoom in")
  wait(1s)
  expect tab.bounding_box(css("dialog .escape")).width > 1.9 * large.width
  frame = tab.bounding_box(css("dialog .viewer"))
  in_view = tab.bounding_boxes(css("dialog .marker")).find_where(box => box.overlaps(frame))
    else panic("some dead end is still in view")
  tab.tap(css("dialog .marker", text: "{in_view + 1}"))
  expect pose_of(tab) == dead_ends[in_view].furthest

  tab.press("escape")
  expect tab.count(css("dialog")) == 0 and tab.is_focused("Enlarge the map")
}

test "more markers than fit are all drawn smaller, and still apart" {
  set_time_limit(2m)
  frame = Frame { from: Vector {}, to: Vector { x: 3000.0, y: 2000.0 } }
  ends = [Vector { x: 2700.0, y: 1000.0 }, Vector { x: 300.0, y: 1000.0 }]
  expect marks_for(ends, [], frame).scale == 10.0

  marks = marks_for(ends, List.filled(200, ends[0]), frame)
  expect marks.markers.size == 200 and 6.0 < marks.scale < 10.0
  for i, mark in marks.markers {
    expect marks.markers[..i].all(other => (other.place - mark.place).length() > 17.0 * marks.scale)
  }
}
