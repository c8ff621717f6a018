// Reads back what the page draws of real antlers.
import test_tabs { BrowserTab, css, role, wait }
import ./player { NoMoreSeasons, follow_escape, numbers_in, open_with, point_at, pose_of }
import ./rules/helpers { full_grown_draft, measured_room }
import ./rules/pose { Pose, at_rest }
import ./rules/tangle { Draft }
import ./searches { Searches }
import ./views/outline { outline }

with test_tabs, Searches = NoMoreSeasons {}

// The poses at which a group is drawn for a while. None of them may touch the fixed antler.
fn watch(tab: BrowserTab, selector: Str, looks: Int, interval: Duration) -> List<Pose> {
  pair = full_grown_draft().pair()
  var seen = List<Pose>()
  for _ in 0..looks {
    wait(interval)
    pose = pose_of(tab, selector)
    expect measured_room(pair, pose) > 0.0
    seen.push(pose)
  }

  seen
}

fn shapes_in(path: Str) -> List<Text> {
  path.split('Z').list().map(shape => Text(shape.trim())).filter(shape => shape != "").sorted()
}

// A saved tine may carry any season, and it's solid whichever that is.
test "every tine that's solid is drawn, once" {
  set_time_limit(2m)
  var draft = full_grown_draft()
  draft.loose.tines[3].season = each(14, 15, -1)
  tab = open_with(draft)
  wait(1s)
  for (group, antler) in [(".loose", draft.loose), (".fixed", draft.fixed)] {
    paths = [".old-tines", ".new-tines"].map(
      age => tab.attribute(css("{group} {age} .bone"), "d") else ""
    )
    expect shapes_in(paths.join(" ")) == shapes_in(outline(antler.limbs()))
  }
}

test "a pointer that jumps from corner to corner never gets a tine drawn across another" {
  set_time_limit(2m)
  tab = open_with(full_grown_draft())
  point_at(tab, 0.0, 0.0)
  tab.pointer_down()
  for (x, y) in [(3500.0, 3500.0), (-3500.0, -3500.0), (3500.0, -3500.0), (-3500.0, 3500.0)] {
    before = pose_of(tab)
    point_at(tab, x, y)
    expect watch(tab, ".loose.antler", 8, 17ms).last() != before
    expect tab.count(css(".contact")) > 0 and tab.count(css(".knob")) == 1
  }
}

test "a hint's ghost threads its way between the tines" {
  set_time_limit(2m)
  tab = open_with(full_grown_draft())
  tab.click("Hint")
  seen = watch(tab, ".ghost-antler", 30, 100ms)
  expect Set.of(seen).size > 15 and full_grown_draft().escape[10..].has(seen[29])
  expect pose_of(tab) == at_rest
}

// Steering all the way would be slow, so this tangle begins partway through its escape.
test "the replay is drawn clear of every tine, and then the antlers are shed" {
  set_time_limit(4m)
  whole = full_grown_draft()
  escape = whole.escape[whole.escape.size - 30..]
  tab = open_with(Draft { ..whole, escape })
  follow_escape(tab, escape)
  expect tab.texts(role(:status)) == ["Free! Both stags are much obliged."]

  tab.type("Position in the replay", "0")
  expect pose_of(tab) == escape[0]
  tab.click("Replay")
  seen = watch(tab, ".loose.antler", 50, 100ms)
  expect Set.of(seen).size > 15 and whole.pair().is_free(seen[49])

  tab.click("Grow the next season")
  expect tab.has_text(role(:status), "full growth") and tab.is_visible("Begin with young stags")
}

// A pointer that's held down keeps the camera still.
test "a hint's ghost stays inside the picture, even during a drag" {
  set_time_limit(2m)
  whole = full_grown_draft()
  tab = open_with(Draft { ..whole, escape: whole.escape[each(0, 70)..] })
  if each(false, true) {
    point_at(tab, 0.0, 0.0)
    tab.pointer_down()
  }

  tab.press_in("Hint", "enter")
  for _ in 0..12 {
    wait(200ms)
    [left, top, width, height] = numbers_in(tab.attribute(css(".stage"), "viewBox") else "")[..]
      else panic("it has four numbers")
    pose = pose_of(tab, ".ghost-antler")
    for disc in whole.loose.limbs().map(limb => pose.place(limb).tip) {
      expect left < F64(disc.x - disc.radius) and F64(disc.x + disc.radius) < left + width
      expect top < F64(disc.y - disc.radius) and F64(disc.y + disc.radius) < top + height
    }
  }
}
