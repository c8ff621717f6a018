// Where a disc can't go because an antler is in the way, on a grid of square cells.
import ../rules/limb { Disc, Limb }

// The width of a cell. The cell in row 0 and column 0 is centered on the origin.
pub const cell = 40

pub fn nearest_cell(length: F64) -> Int { (length / F64(cell)).round().to_int_clamped(-9999, 9999) }

// The cells of one row, from the column `from` up to but not including `to`.
pub data Span { row: Int, from: Int, to: Int }

const radius_step = 8
const widest_radius = 240

// A stencil for each size of disc.
pub type Stencils { by_size: List<List<Span>> }

pub fn Stencils.of(limbs: [Limb], reach: F64) -> Stencils {
  half = nearest_cell(reach + F64(widest_radius)) + 2
  gaps = gaps_around(limbs, half)
  sizes = 2 * widest_radius / radius_step + 1
  Stencils {
    by_size: List.filled_by(
      sizes,
      size => spans_under(gaps, half, size * radius_step - widest_radius),
    ),
  }
}

// The cells where a disc of this radius would touch the antler. A negative radius lets it sink in.
pub fn Stencils.for_radius(self, radius: Int) -> [Span] {
  @by_size[(radius + widest_radius + radius_step / 2) / radius_step]
}

// How far each cell is from the antler, row by row, in a square of `half` cells each way.
fn gaps_around(limbs: [Limb], half: Int) -> List<F64> {
  var gaps = List.filled(4 * half * half, F64.infinity())
  for limb in limbs {
    middle = limb.center_at(0.5)
    (middle_row, middle_column) = (nearest_cell(middle.y), nearest_cell(middle.x))
    extent = nearest_cell(limb.axis().length() / 2.0 + F64(limb.base.radius + widest_radius)) + 1
    for row in max(middle_row - extent, -half)..min(middle_row + extent + 1, half) {
      for column in max(middle_column - extent, -half)..min(middle_column + extent + 1, half) {
        point = Disc { x: column * cell, y: row * cell, radius: 0 }
        at = (row + half) * 2 * half + column + half
        gaps[at] = min(gaps[at], limb.approach_disc(point).gap)
      }
    }
  }

  gaps
}

fn spans_under(gaps: [F64], half: Int, limit: Int) -> List<Span> {
  var spans = List<Span>()
  for row in -half..half {
    var from: Int? = none
    for column in -half..half {
      is_under = gaps[(row + half) * 2 * half + column + half] < F64(limit)
      if is_under and from is none { from = column }
      if not is_under and from.take() is some(start) {
        spans.push(Span { row, from: start, to: column })
      }
    }
  }

  spans
}
