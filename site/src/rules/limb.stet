// The pieces that antlers are made of. Lengths are whole tenths of a millimeter, so that the rules
// about them can be exact.
import json { Json }
import ./vector { Vector }

pub const millimeter = 10

// Twenty meters, which is far beyond the edge of the field.
const longest = 200_000

pub type Length = Int where -longest <= it <= longest
pub type Thickness = Int where 0 <= it <= 1000

pub fn nearest_length(exact: F64) -> Length { exact.round().to_int_clamped(-longest, longest) }

pub data Disc { x: Length, y: Length, radius: Thickness }
pub Disc is Json

pub fn Disc.at(center: Vector, radius: Thickness) -> Disc {
  Disc { x: nearest_length(center.x), y: nearest_length(center.y), radius }
}

pub fn Disc.center(self) -> Vector { Vector { x: F64(@x), y: F64(@y) } }

// A straight, tapering piece of antler. It's all that a disc covers as it slides from the base to
// the tip, changing its radius evenly on the way.
pub data Limb { base: Disc, tip: Disc }
pub Limb is Json

// Where two limbs come closest. `direction` has length one, and points from the first to the
// second.
pub data Approach { gap: F64, direction: Vector }

// Limbs that cross each other have no closest approach, and the answer for them means nothing.
pub fn Limb.approach(self, other: Limb) -> Approach {
  outward = closer(@approach_disc(other.base), @approach_disc(other.tip))
  inward = closer(other.approach_disc(@base), other.approach_disc(@tip))
  closer(outward, Approach { gap: inward.gap, direction: -inward.direction })
}

fn closer(one: Approach, other: Approach) -> Approach {
  if one.gap <= other.gap { one } else { other }
}

pub fn Limb.approach_disc(self, disc: Disc) -> Approach {
  share = @share_nearest(disc.center())
  offset = disc.center() - @center_at(share)
  Approach { gap: offset.length() - @radius_at(share) - F64(disc.radius), direction: offset.unit() }
}

// A share is how far along the limb something is, from 0 at the base to 1 at the tip.
pub fn Limb.center_at(self, share: F64) -> Vector { @base.center() + @axis() * share }

pub fn Limb.radius_at(self, share: F64) -> F64 {
  F64(@base.radius) + F64(@tip.radius - @base.radius) * share
}

pub fn Limb.axis(self) -> Vector { @tip.center() - @base.center() }

// Which of the limb's discs is nearest to a point. The taper moves that toward the thicker end.
fn Limb.share_nearest(self, point: Vector) -> F64 {
  axis = @axis()
  widening = F64(@tip.radius - @base.radius)
  edge_squared = axis.dot(axis) - widening * widening
  if edge_squared <= 0.0 {
    return if widening > 0.0 { 1.0 } else { 0.0 }
  }

  offset = point - @base.center()
  lean = axis.cross(offset).abs() * widening / edge_squared.sqrt()
  ((axis.dot(offset) + lean) / axis.dot(axis)).clamp(0.0, 1.0)
}
