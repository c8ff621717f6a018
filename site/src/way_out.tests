// Frees old antlers at a sharp angle to the way that the pale stag then steps back.
import test_tabs { css, wait }
import ./player { NoMoreSeasons, drag_by, open_after }
import ./rules/helpers { pair_106_draft }
import ./rules/pair { skin }
import ./rules/pose { Pose }
import ./rules/route { Route }
import ./searches { Searches }

with test_tabs, Searches = NoMoreSeasons {}

test "the place where the antlers came free isn't a dead end" {
  set_time_limit(4m)
  draft = pair_106_draft()
  var trail = Route.through(draft.pair(), draft.escape[..125], skin) else panic("it's the escape")
  expect trail.go_straight_to(Pose { x: -1502, y: 2918, turn: -12_161 })
  tab = open_after(draft, trail.poses)
  (x, y) = each((1500.0, 1500.0), (2000.0, 1200.0))
  drag_by(tab, x, y)
  wait(1s)
  expect tab.count(css(".map")) == 1 and tab.count(css(".map .marker")) == 0
}
