// A chart of the poses that the loose antler can take, with a bit for each that says if it's open.
//
// The antlers' long tines curve round one point, the hinge, so an escape is mostly a swing about
// that. The chart has a slice for each angle of that swing, and each slice is a square of cells,
// one for each way of shifting the antler off the hinge.
import ../rules/limb { Limb }
import ../rules/pair { Pair }
import ../rules/pose { Pose }
import ../rules/vector { Vector }

// A row of cells is one u64.
pub const side = 64
pub const cell = 30

pub const slices = 128
const degrees_per_slice = -0.75

pub data Spot { slice: Int, row: Int, column: Int }

// Where the antlers lock. A few slices come before it, in which they're pushed further together.
pub const locked = Spot { slice: 8, row: side / 2, column: side / 2 }

// A set of spots, as a row of bits for each row of each slice.
pub data Spots { rows: List<u64> }

pub fn Spots.none() -> Spots { Spots { rows: List.filled(slices * side, u64(0)) } }

pub fn Spots.has(self, spot: Spot) -> Bool {
  0 <= spot.slice < slices
    and 0 <= spot.row < side
    and 0 <= spot.column < side
    and (@rows[spot.slice * side + spot.row] >> spot.column) & 1 == 1
}

// Antlers that are within `margin` of each other count as colliding.
pub type Chart { hinge: Vector, margin: F64, pub readonly open: Spots }

pub fn Chart.of(pair: Pair, hinge: Vector, margin: F64) -> Chart {
  var chart = Chart {
    hinge,
    margin,
    open: Spots { rows: List.filled(slices * side, u64.max_value()) },
  }

  chart.close_where_touching(pair)
  chart
}

fn swing_at(slice: Int) -> F64 { (F64(slice - locked.slice) * degrees_per_slice).to_radians() }

pub fn Chart.pose_at(self, spot: Spot) -> Pose {
  swing = swing_at(spot.slice)
  shift = Vector { x: F64(spot.column - locked.column), y: F64(spot.row - locked.row) } * F64(cell)
  Pose.at(@hinge + shift - @hinge.turned(Vector.toward(swing)), swing)
}

// Closes the spots at which these limbs would collide. To chart a new tine, pass just that tine and
// the other antler.
pub fn Chart.close_where_touching(edit self, pair: Pair) {
  (fixed_beads, loose_beads) = (@beads(pair.fixed), @beads(pair.loose))
  margin = @margin / F64(cell)
  for slice in 0..slices {
    heading = Vector.toward(swing_at(slice))
    edit rows = @open.rows[slice * side..(slice + 1) * side]
    for loose in loose_beads {
      place = loose.center.turned(heading) - Vector { x: F64(locked.column), y: F64(locked.row) }
      for fixed in fixed_beads {
        close_disc(edit rows, fixed.center - place, fixed.radius + loose.radius + margin)
      }
    }
  }
}

// A limb is charted as a string of overlapping discs. They're measured in cells, from the hinge.
data Bead { center: Vector, radius: F64 }

fn Chart.beads(self, limbs: [Limb]) -> List<Bead> {
  limbs.flat_map(limb => {
    spacing = 30.0 + F64(limb.tip.radius)
    count = (limb.axis().length() / spacing).ceil().to_int_clamped(1, 1000)
    List.filled_by(count, i => {
      share = F64(i + 1) / F64(count)
      Bead {
        center: (limb.center_at(share) - @hinge) / F64(cell),
        radius: limb.radius_at(share) / F64(cell),
      }
    })
  })
}

inline fn close_disc(edit rows: [u64], center: Vector, radius: F64) {
  middle = F64(side - 1) / 2.0
  if max((center.x - middle).abs(), (center.y - middle).abs()) > middle + radius { return }

  for row in cells_before(center.y - radius)..cells_before(center.y + radius) {
    down = F64(row) - center.y
    across = max(radius * radius - down * down, 0.0).sqrt()
    (from, to) = (cells_before(center.x - across), cells_before(center.x + across))
    if from < to {
      rows[row] &= ~((u64.max_value() >> (side - (to - from))) <<% from)
    }
  }
}

// How many of a row's or a column's cells have their centers before this place.
inline fn cells_before(place: F64) -> Int { place.ceil().to_int_clamped(0, side) }
