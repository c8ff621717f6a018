import math
import ../rules/limb { Disc, Limb }
import ../rules/vector { Vector }

const point_radius = 17.0
const limb_length = 190.0
const wavelength = 2400.0

// A curve that tapers to a point. Its angles are in radians, clockwise.
pub data Shoot {
  root: Vector,
  heading: F64,
  length: F64,
  radius: F64,
  bend: F64,         // How far it turns, evenly, from the root to the point.
  flare: F64 = 0.0,  // How far off its heading it starts, as it peels away from its parent.
  hook: F64 = 0.0,   // How much further it turns just before the point.
  wave: F64 = 0.0,
  phase: F64 = 0.0,
}

pub fn Shoot.limbs(self) -> List<Limb> {
  count = (@length / limb_length).to_int_clamped(3, 26)
  var limbs = List<Limb>(), place = @root
  for i in 0..count {
    (from, to) = (F64(i) / F64(count), F64(i + 1) / F64(count))
    next = place + Vector.toward(@heading_at((from + to) / 2.0)) * (@length / F64(count))
    limbs.push(Limb { base: @disc(place, from), tip: @disc(next, to) })
    place = next
  }

  limbs
}

fn Shoot.heading_at(self, share: F64) -> F64 {
  distance = share * @length
  @heading
    + @bend * share
    + @flare * (-distance / 420.0).exp()
    + @hook * ((distance - @length) / 380.0).exp()
    + @wave * (@phase + math.tau * distance / wavelength).sin()
}

fn Shoot.disc(self, place: Vector, share: F64) -> Disc {
  radius = point_radius + (@radius - point_radius) * (1.0 - share * share)
  Disc.at(place, radius.round().to_int_clamped(0, 1000))
}
