// A chart of every pose of one antler beside another, with a bit for each that says whether the two
// collide. It has a slice for each way that the antler can face, and a cell for each place.
import math { tau }
import ./stencil { Stencils, cell, nearest_cell }
import ../rules/limb { Limb }
import ../rules/pose { Pose, degree }
import ../rules/vector { Vector }

pub const slices = 120
pub const degrees_per_slice = 360 / slices

// A limb is charted as a string of discs, which are at most this far apart.
const bead_spacing = 75.0

// Rows and columns count from the chart's corner. A slice may be outside `0..slices`, so that a
// list of spots can turn through a full circle without a jump.
pub data Spot { slice: Int, row: Int, column: Int }

// Antlers that are within `margin` of each other count as colliding.
pub type Chart { pub readonly size: Int, margin: Int, blocked: List<u64> }

// `reach` is the furthest that the antlers' centers can be from each other while they touch. The
// chart is wider than that, so its edge is always open.
pub fn Chart.empty(reach: F64, margin: Int) -> Chart {
  words = (2 * (nearest_cell(reach) + 8)).ceil_div(64)
  Chart { size: words * 64, margin, blocked: List.filled(slices * words * 64 * words, u64(0)) }
}

pub fn Chart.pose_at(self, spot: Spot) -> Pose {
  Pose {
    x: (spot.column - @size / 2) * cell,
    y: (spot.row - @size / 2) * cell,
    turn: spot.slice * degrees_per_slice * degree,
  }
}

// The bits of one row, of which the lowest in the first word is column 0.
pub fn Chart.row(self, slice: Int, row: Int) -> [u64] {
  words = @size / 64
  start = (slice * @size + row) * words
  @blocked[start..start + words]
}

// Marks the poses in which these limbs of the moving antler would hit the still one.
pub fn Chart.add(edit self, limbs: [Limb], still: Stencils) {
  beads = limbs.flat_map(beads_of)
  for slice in 0..slices {
    heading = Vector.toward(tau * F64(slice) / F64(slices))
    for bead in beads {
      place = bead.center.turned(heading)
      first_row = slice * @size + @size / 2 - nearest_cell(place.y)
      origin = first_row * @size + @size / 2 - nearest_cell(place.x)
      for span in still.for_radius(bead.radius + @margin) {
        start = origin + span.row * @size
        set_bits(edit @blocked, start + span.from, start + span.to)
      }
    }
  }
}

data Bead { center: Vector, radius: Int }

fn beads_of(limb: Limb) -> List<Bead> {
  count = (limb.axis().length() / bead_spacing).ceil().to_int_clamped(1, 1000)
  List.filled_by(count, i => {
    share = F64(i + 1) / F64(count)
    Bead { center: limb.center_at(share), radius: limb.radius_at(share).to_int_clamped(0, 1000) }
  })
}

inline fn set_bits(edit words: [u64], from: Int, to: Int) {
  (first, last) = (from >> 6, (to - 1) >> 6)
  (head, tail) = (u64.max_value() <<% (from & 63), u64.max_value() >> (63 - ((to - 1) & 63)))
  if first == last {
    words[first] |= head & tail
    return
  }

  words[first] |= head
  for at in first + 1..last { words[at] = u64.max_value() }
  words[last] |= tail
}
