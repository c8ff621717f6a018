// Makes up the parts of an antler at random. Whether they make a good puzzle is decided elsewhere.
//
// Both antlers are laid out as they are when locked. Their beams lean apart, and long prongs reach
// across from each in turn, in lanes that curve round the hinge. Short barbs on the prongs catch on
// one another, and crown tines spread outward.
import math { pi, tau }
import random { Rng }
import ./shoot { Shoot }
import ../rules/antler { Antler, Tine }
import ../rules/limb { Disc, Limb }
import ../rules/pose { Pose, hinge }
import ../rules/vector { Vector }

// Where the left antler joins its stag's head.
pub const burr = Vector { x: -1150.0, y: 2350.0 }

// The loose antler is on the left, and so faces right.
pub table Side | facing: F64 {
  left         | 1.0
  right        | -1.0
}

fn between(edit rng: Rng, low: F64, high: F64) -> F64 { low + (high - low) * rng.float() }

fn angle_between(edit rng: Rng, low: F64, high: F64) -> F64 {
  between(edit rng, low, high).to_radians()
}

fn either_way(edit rng: Rng) -> F64 {
  if rng.chance(0.5) { 1.0 } else { -1.0 }
}

pub fn beam(edit rng: Rng, side: Side) -> Antler {
  shoot = Shoot {
    root: Vector { x: burr.x * side.facing, y: burr.y },
    heading: -pi / 2.0 - side.facing * angle_between(edit rng, 54.0, 62.0),
    length: between(edit rng, 6300.0, 6800.0),
    radius: 150.0,
    bend: side.facing * angle_between(edit rng, 82.0, 100.0),
    hook: side.facing * angle_between(edit rng, 0.0, 35.0),
    wave: 0.09,
    phase: between(edit rng, 0.0, tau),
  }

  Antler { tines: [Tine { season: 1, limbs: shoot.limbs() }] }
}

// Lane 0 is nearest to the hinge.
pub fn prong(edit rng: Rng, antler: Antler, side: Side, lane: Int, season: Int) -> Tine {
  radius = 1450.0 + 860.0 * F64(lane) + between(edit rng, -70.0, 70.0)
  root = beam_at(antler, radius - 200.0)
  outward = root - hinge

  // It stops short of the other beam, which leans about as far the other way.
  lean = outward.unit().x.abs().asin()
  span = lean + min(0.9, lean - 600.0 / radius) * between(edit rng, 0.85, 1.0)
  shoot = Shoot {
    root,
    heading: outward.angle() + side.facing * pi / 2.0,
    length: span * radius + 150.0,
    radius: 98.0 - 4.0 * F64(lane),
    bend: side.facing * span,
    flare: -side.facing * 0.5,
    hook: side.facing * angle_between(edit rng, 0.0, 45.0),
    wave: 0.1,
    phase: between(edit rng, 0.0, tau),
  }

  Tine { season, limbs: shoot.limbs() }
}

// The first point of the beam that's this far from the hinge, or else its tip.
fn beam_at(antler: Antler, distance: F64) -> Vector {
  var point = Vector {}
  for limb in antler.tines[0].limbs[1..] {
    for share in [0.25, 0.5, 0.75, 1.0] {
      point = limb.center_at(share)
      if (point - hinge).length() >= distance { return point }
    }
  }

  point
}

// A tine that points away from the tangle. It's none if there's no room where it tried.
pub fn crown_tine(edit rng: Rng, antler: Antler, season: Int) -> Tine? {
  away = either_way(edit rng)
  var shoot = try branch(edit rng, antler, away * angle_between(edit rng, 42.0, 68.0))
  shoot.length = between(edit rng, 500.0, 500.0 + 11.0 * shoot.radius)
  shoot.bend = -away * angle_between(edit rng, 20.0, 55.0)

  tine = try tine_with_room(antler, shoot, season)
  if is_in_crown(tine.point().center()) { tine } else { none }
}

// The crown is above and beside the tangle. It leaves the middle of the sky for the twisting knob.
fn is_in_crown(point: Vector) -> Bool {
  out = point.x.abs()
  1800.0 < out < 4300.0 and -4100.0 < point.y < 900.0 and (point.y < -2900.0 or out > 3100.0)
}

// A barb for each antler, which would catch on each other if the loose one were at this pose.
pub fn barbs(
  edit rng: Rng,
  loose: Antler,
  fixed: Antler,
  pose: Pose,
  season: Int,
) -> (Tine, Tine)? {
  away = either_way(edit rng)
  var shoot = try branch(edit rng, loose, away * angle_between(edit rng, 60.0, 105.0))
  shoot.length = between(edit rng, 260.0, 580.0)
  shoot.radius = min(shoot.radius, 62.0)
  shoot.bend = -away * angle_between(edit rng, -20.0, 55.0)

  barb = try tine_with_room(loose, shoot, season)
  (barb, try barb_toward(edit rng, fixed, pose.locate(barb.point().center()), season))
}

fn barb_toward(edit rng: Rng, antler: Antler, target: Vector, season: Int) -> Tine? {
  parent =
    try antler.limbs().min_by(limb => limb.approach_disc(Disc.at(target, 0)).gap.to_int_clamped())
  share = rng.float()
  reach = target - parent.center_at(share)
  if parent.radius_at(share) < thinnest_parent or reach.length() > 600.0 { return none }

  bend = angle_between(edit rng, -45.0, 45.0)
  shoot = Shoot {
    root: parent.center_at(share),
    heading: reach.angle() - bend / 2.0,
    length: max(reach.length() + between(edit rng, 0.0, 230.0), 280.0),
    radius: min(parent.radius_at(share), 62.0),
    bend,
  }

  tine_with_room(antler, shoot, season)
}

const thinnest_parent = 32.0

// The start of a shoot from anywhere on the antler, at this angle to its parent.
fn branch(edit rng: Rng, antler: Antler, angle: F64) -> Shoot? {
  parent = try rng.choice(antler.limbs())
  share = rng.float()
  if parent.radius_at(share) < thinnest_parent { return none }

  Shoot {
    root: parent.center_at(share),
    heading: parent.axis().angle() + angle,
    length: 0.0,
    radius: min(parent.radius_at(share) * 0.95, 90.0),
    bend: 0.0,
  }
}

fn tine_with_room(antler: Antler, shoot: Shoot, season: Int) -> Tine? {
  tine = Tine { season, limbs: shoot.limbs() }
  if has_room(antler, tine) { tine } else { none }
}

// Whether a tine has a root of its own, and draws away from the rest of its antler as it grows.
pub fn has_room(antler: Antler, tine: Tine) -> Bool {
  root = tine.root().center()
  if antler.tines.any(other => (other.root().center() - root).length() < 260.0) { return false }

  others = antler.limbs()
  tine.limbs.all(limb => {
    room = min(150.0, (limb.tip.center() - root).length() * 0.5 - 230.0)
    others.all(other => other.approach_disc(limb.tip).gap >= room)
  }) and others.all(other => other.approach_disc(tine.point()).gap >= 120.0)
}
