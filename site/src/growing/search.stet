// Finds the way through a chart that needs the least easing, which is shifting the antler off its
// swing to get one tine past another. Swinging costs nothing.
import ./chart { Spot, Spots, locked, side, slices }

// `rings[n]` has the spots from which the last slice can be reached by easing at most n cells.
pub type Search { open: Spots, rings: List<Spots> }

// It's none if there's no way through.
pub fn Search.of(open: Spots) -> Search? {
  var reached = Spots.none(), rings = List<Spots>()
  for at in (slices - 1) * side..slices * side { reached.rows[at] = open.rows[at] }
  loop {
    swing(edit reached, open)
    if rings.last() is some(last) and last == reached { return none }
    rings.push(copy reached)
    if reached.has(locked) { return Search { open, rings } }
    reached = eased(reached, open)
  }
}

// The least easing that any way through needs, in cells.
pub fn Search.easing(self) -> Int { @rings.size - 1 }

// Adds the spots that a swing in either direction leads to.
fn swing(edit reached: Spots, open: Spots) {
  for at in reverse 0..(slices - 1) * side {
    reached.rows[at] |= reached.rows[at + side] & open.rows[at]
  }

  for at in side..slices * side { reached.rows[at] |= reached.rows[at - side] & open.rows[at] }
}

// These spots, and the open ones that are one cell away in the same slice.
fn eased(reached: Spots, open: Spots) -> Spots {
  Spots {
    rows: List.filled_by(slices * side, at => {
      row = reached.rows[at]
      above = if at % side > 0 { reached.rows[at - 1] } else { 0 }
      below = if at % side < side - 1 { reached.rows[at + 1] } else { 0 }
      (row | (row <<% 1) | (row >> 1) | above | below) & open.rows[at]
    }),
  }
}

// The spots along the way, from where the antlers lock to the last slice. Each is next to the last.
pub fn Search.way(self) -> List<Spot> {
  var way: List<Spot> = [locked], here = locked
  for ring in reverse @rings[..@easing()] {
    exit = @nearest_in(ring, here)
    way.extend(swing_between(here, exit.slice))
    way.push(exit)
    here = exit
  }

  way + swing_between(here, slices - 1)
}

// A spot of the next ring that's a swing and then one cell away.
fn Search.nearest_in(self, ring: Spots, from: Spot) -> Spot {
  for direction in [1, -1] {
    var here = from
    while @open.has(here) {
      for (down, across) in [(1, 0), (-1, 0), (0, 1), (0, -1)] {
        beside = Spot { ..here, row: here.row + down, column: here.column + across }
        if ring.has(beside) { return beside }
      }

      here.slice += direction
    }
  }

  panic("each ring is a swing and a cell from the one before")
}

fn swing_between(from: Spot, slice: Int) -> List<Spot> {
  direction = if slice > from.slice { 1 } else { -1 }
  List.filled_by((slice - from.slice).abs(), i => Spot {
    ..from,
    slice: from.slice + (i + 1) * direction,
  })
}

// About how wide the reachable part of the chart is, added up over the slices.
pub fn room(open: Spots) -> F64 {
  var total = 0.0
  for slice in reachable(open).rows[..slices / 2 * side].chunks(side) {
    total += F64(slice.sum(row => row.count_ones())).sqrt()
  }

  total
}

fn reachable(open: Spots) -> Spots {
  var reached = Spots.none()
  reached.rows[locked.slice * side + locked.row] = u64(1) <<% locked.column
  loop {
    var further = eased(reached, open)
    swing(edit further, open)
    if further == reached { return reached }
    reached = further
  }
}
