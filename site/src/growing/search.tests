import random
import ./chart { Chart }
import ../rules/helpers { measured_room, rod }
import ../rules/pair { Pair }
import ../rules/vector { Vector }

fn all_open() -> Spots { Spots { rows: List.filled(slices * side, u64.max_value()) } }

// Closes a slice, apart from one row.
fn add_wall(edit open: Spots, slice: Int, door: Int) {
  for row in 0..side {
    if row != door { open.rows[slice * side + row] = 0 }
  }
}

fn easing_through(open: Spots) -> Int? { Search.of(open)?.easing() }

test "easing is the distance to each door in turn" {
  var open = all_open()
  expect easing_through(open) == 0
  add_wall(edit open, 20, locked.row + 5)
  expect easing_through(open) == 5
  add_wall(edit open, 30, locked.row - 3)
  expect easing_through(open) == 13
  add_wall(edit open, 31, locked.row)
  expect easing_through(open) is none
}

test "the way goes through open spots, one at a time" (doors: List<u8>) {
  var open = all_open()
  for i, door in doors[..min(doors.size, 6)] { add_wall(edit open, 12 + 3 * i, door % 64) }
  search = Search.of(open) else panic("each wall has a door")
  way = search.way()
  expect way[0] == locked and way[way.size - 1].slice == slices - 1
  expect way.all(spot => open.has(spot))

  var eased_cells = 0
  for i in 1..way.size {
    shift = (way[i].row - way[i - 1].row).abs() + (way[i].column - way[i - 1].column).abs()
    expect shift + (way[i].slice - way[i - 1].slice).abs() == 1
    eased_cells += shift
  }

  expect eased_cells == search.easing()
}

test "only what can be reached counts as room" {
  var open = all_open()
  expect room(open) == 64.0 * 64.0
  add_wall(edit open, 10, -1)
  expect room(open) == 64.0 * 10.0
}

test "the chart agrees with measuring" {
  pair = Pair {
    fixed: [rod((900, -400), (-1500, -300)), rod((-200, -350), (-300, 200))],
    loose: [rod((-900, 400), (1200, 300)), rod((500, 330), (600, -100))],
  }

  chart = Chart.of(pair, Vector { y: 2000.0 }, 50.0)
  var rng = random.new(7), closed = 0
  for _ in 0..600 {
    spot = Spot { slice: rng.below(slices), row: rng.below(side), column: rng.below(side) }
    room = measured_room(pair, chart.pose_at(spot), 80)
    expect if chart.open.has(spot) { room > 38.0 } else { room < 56.0 }
    if not chart.open.has(spot) { closed += 1 }
  }

  expect 100 < closed < 500
}
