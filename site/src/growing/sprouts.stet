// Makes up beams and tines that look like an antler's. It knows nothing about puzzles.
import random { Rng }
import ../rules/antler { Antler, Tine }
import ../rules/limb { Disc, Limb }
import ../rules/vector { Vector }

const point_radius = 20.0
const limb_length = 260.0

// A new tine keeps this far from the rest of its antler, once it has left its root.
pub const breathing_room = 170.0

// A curve that tapers to a point. It turns by `bend` in all, and `hook` moves that toward the
// point.
data Shoot { root: Vector, heading: F64, length: F64, radius: F64, bend: F64, hook: F64 }

fn Shoot.limbs(self) -> List<Limb> {
  count = (@length / limb_length).to_int_clamped(4, 18)
  var limbs = List<Limb>(), place = @root
  for i in 0..count {
    (from, to) = (F64(i) / F64(count), F64(i + 1) / F64(count))
    heading = @heading + @bend * ((from + to) / 2.0).pow(@hook)
    next = place + Vector.toward(heading) * (@length / F64(count))
    limbs.push(Limb { base: @disc(place, from), tip: @disc(next, to) })
    place = next
  }

  limbs
}

fn Shoot.disc(self, place: Vector, share: F64) -> Disc {
  radius = point_radius + (@radius - point_radius) * (1.0 - share.pow(1.7))
  Disc.at(place, radius.round().to_int_clamped(0, 1000))
}

fn between(edit rng: Rng, low: F64, high: F64) -> F64 { low + (high - low) * rng.float() }

fn either_way(edit rng: Rng) -> F64 {
  if rng.chance(0.5) { 1.0 } else { -1.0 }
}

// A yearling's antler, which is a bare beam. It curls clockwise if `curl` is 1, and the other way
// if it's -1.
pub fn beam(edit rng: Rng, curl: F64) -> Antler {
  bend = between(edit rng, 115.0, 150.0).to_radians() * curl
  shoot = Shoot {
    root: Vector {},
    heading: F64(-90).to_radians() - bend / 2.0,
    length: between(edit rng, 4400.0, 4900.0),
    radius: 115.0,
    bend,
    hook: between(edit rng, 1.0, 1.4),
  }

  centered = Shoot { ..shoot, root: -middle(shoot.limbs()) }
  Antler { tines: [Tine { season: 1, limbs: centered.limbs() }] }
}

fn middle(limbs: [Limb]) -> Vector {
  var total = Vector {}
  for limb in limbs { total += limb.center_at(0.5) }
  total / F64(limbs.size)
}

// A tine that could grow on this antler without going beyond `reach`. It's none if there's no room.
pub fn sprout(edit rng: Rng, antler: Antler, season: Int, reach: F64) -> Tine? {
  limbs = antler.limbs()
  for _ in 0..200 {
    // Nothing grows from the first limb, which has the coronet.
    parent = limbs[rng.between(1, limbs.size - 1)]
    shoot = shoot_from(edit rng, parent) else continue
    tine = Tine { season, limbs: shoot.limbs() }
    if has_room(antler, tine) and Antler { tines: [tine] }.reach() <= reach { return tine }
  }

  none
}

fn shoot_from(edit rng: Rng, parent: Limb) -> Shoot? {
  share = rng.float()
  thickness = parent.radius_at(share)
  if thickness < 42.0 { return none }

  side = either_way(edit rng)

  // Most tines sweep back toward the way that their parent is growing.
  sweep = if rng.chance(0.75) { -side } else { side }
  Shoot {
    root: parent.center_at(share),
    heading: parent.axis().angle() + side * between(edit rng, 45.0, 95.0).to_radians(),
    length: between(edit rng, 700.0, 1000.0 + 12.0 * thickness),
    radius: min(thickness * 0.95, 80.0),
    bend: sweep * between(edit rng, 20.0, 85.0).to_radians(),
    hook: between(edit rng, 1.0, 1.8),
  }
}

fn has_room(antler: Antler, tine: Tine) -> Bool {
  root = tine.limbs[0].base.center()
  if antler.tines.any(other => (other.limbs[0].base.center() - root).length() < 380.0) {
    return false
  }

  others = antler.limbs()
  tine.limbs.all(limb => [0.5, 1.0].all(share => {
    disc = Disc.at(limb.center_at(share), limb.tip.radius)
    room = min(breathing_room, (disc.center() - root).length() * 0.55 - 210.0)
    others.all(other => other.approach_disc(disc).gap >= room)
  }))
}
