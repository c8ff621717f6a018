import test_tabs { BrowserTab, css }
import ../player { NoMoreSeasons, numbers_in, open_with }
import ../rules/helpers { full_grown_draft, measured_gap }
import ../rules/pose { hinge }
import ../rules/tangle { Draft }
import ../searches { Searches }

// Points all round the skull's outline, which is a chain of cubic curves.
fn skull_points() -> List<Vector> {
  controls = numbers_in(skull).chunks(2).map(pair => Vector { x: pair[0], y: pair[1] })
  var points = List<Vector>()
  for first in 0..controls.size - 1 by 3 {
    for step in 0..10 {
      var row = copy controls[first..first + 4]
      while row.size > 1 {
        row = List.filled_by(row.size - 1, i => row[i] + (row[i + 1] - row[i]) * F64(step) / 10.0)
      }

      points.push(row[0])
    }
  }

  points
}

fn room_between_faces(pose: Pose) -> F64 {
  drawn_back = drawing_back(pose)
  dark = mirrored(Head { pose: at_rest, drawn_back }.bulk())
  measured_gap(Head { pose, drawn_back }.bulk(), dark, 20)
}

test "a head's bulk holds all of its skull" {
  head = Head { pose: Pose { x: -900, y: 300, turn: -4000 }, drawn_back: 0.5 }
  for point in skull_points() {
    expect head.bulk().approach_disc(Disc.at(head.locate(point.x, point.y), 0)).gap <= 0.0
  }
}

test "along a real escape, the faces keep apart, and draw back without a jump" {
  escape = full_grown_draft().escape
  expect drawing_back(at_rest) == 0.0
  for i in 1..escape.size {
    expect room_between_faces(escape[i]) > 0.0
    expect (drawing_back(escape[i]) - drawing_back(escape[i - 1])).abs() < 0.08
  }
}

// An escape swings by up to 90 degrees, and shifts by up to 96 mm. It keeps the burrs apart.
test "the faces keep apart wherever the search may take an escape" {
  for degrees in -90..=6 by 6 {
    swing = F64(degrees).to_radians()
    for x in -960..=960 by 160 {
      for y in -960..=960 by 160 {
        pose = Pose.at(
          hinge + Vector { x: F64(x), y: F64(y) } - hinge.turned(Vector.toward(swing)),
          swing,
        )
        if (pose.locate(burr) - Vector { x: -burr.x, y: burr.y }).length() < 340.0 { continue }
        expect room_between_faces(pose) > 0.0
      }
    }
  }
}

fn drawn_skull(tab: BrowserTab, side: Str) -> List<Vector> {
  [x, y, degrees, scale] = numbers_in(tab.attribute(css("{side} .face"), "transform") else "")[..]
    else panic("the transform has another form")
  skull_points()
    .map(point => Vector { x, y } + point.turned(Vector.toward(degrees.to_radians())) * scale)
}

// Outlines that crossed would have points closer than this.
test "in mid-swing, the page draws the faces apart" with test_tabs, Searches = NoMoreSeasons {} {
  whole = full_grown_draft()
  tab = open_with(Draft { ..whole, escape: whole.escape[each(60, 80, 100, 120)..] })
  dark = drawn_skull(tab, ".fixed").map(point => Vector { ..point, x: -point.x })
  for point in drawn_skull(tab, ".loose") {
    expect dark.all(other => (other - point).length() > 45.0)
  }
}
