import random
import ./sprouts
import ./stencil { Stencils }
import ../rules/helpers { bar_and_box, measured_room, rod }
import ../rules/pair { Pair }

fn chart_of(pair: Pair, margin: Int) -> Chart {
  var chart = Chart.empty(5800.0, margin)
  chart.add(pair.loose, Stencils.of(pair.fixed, 2900.0))
  chart
}

// How many slices deep the middle of the box is, with the bar turned by this many slices.
fn depth_in_box(pair: Pair, margin: Int, slice: Int) -> Int? {
  chart = chart_of(pair, margin)
  pockets = Pockets.of(chart)
  number = pockets.at(Spot { slice, row: chart.size / 2, column: chart.size / 2 })
    else panic("the bar fits in the box")
  pockets.all[number].depth
}

// With one end against the wall at -940, the bar's other end has to be under the slot, which is
// open up to 240. So the cosine of its slope is at most 1180 / 1400, which takes 32.6 degrees.
test "a bar that lies flat in the box is eleven slices of twisting from sliding out" {
  expect depth_in_box(bar_and_box, 0, 0) == 11
  expect depth_in_box(bar_and_box, 0, -4) == 7
  expect depth_in_box(bar_and_box, 0, 30) == 0
}

// A margin of 100 leaves 980 / 1400, which takes 45.6 degrees. Half a cell makes that 44.4 or 46.7.
test "a margin makes the way out longer, and then closes it" {
  expect depth_in_box(bar_and_box, 100, 0) is some(15..=16)

  // This slot is 240 wide, and the bar is 60.
  narrowed = Pair { ..bar_and_box, fixed: bar_and_box.fixed + [rod((-300, -1000), (0, -1000))] }
  expect depth_in_box(narrowed, 60, 0) is not none
  expect depth_in_box(narrowed, 100, 0) is none
}

test "a sealed pocket has no depth" {
  sealed = Pair { ..bar_and_box, fixed: bar_and_box.fixed + [rod((-300, -1000), (300, -1000))] }
  expect depth_in_box(sealed, 0, 30) is none
}

test "the chart agrees with measuring, to within a cell" {
  var rng = random.new(7)
  pair = Pair {
    fixed: sprouts.beam(edit rng, 1.0).limbs(),
    loose: sprouts.beam(edit rng, -1.0).limbs(),
  }

  chart = chart_of(pair, 80)
  pockets = Pockets.of(chart)
  var blocked = 0
  for _ in 0..500 {
    (row, column) = (chart.size / 2 + rng.between(-50, 50), chart.size / 2 + rng.between(-50, 50))
    spot = Spot { slice: rng.between(-200, 200), row, column }
    room = measured_room(pair, chart.pose_at(spot))
    if pockets.at(spot) is not none {
      expect room > 40.0
    } else {
      expect room < 120.0
      blocked += 1
    }
  }

  expect 100 < blocked < 400
}
