import json
import ./antler { Antler, Tine }
import ./tangle { Draft }
import ./limb { Disc, Length, Limb, Thickness }
import ./pair { Pair }
import ./pose { Pose }

// A limb of even thickness.
pub fn rod(from: (Length, Length), to: (Length, Length), radius: Thickness = 30) -> Limb {
  Limb { base: Disc { x: from.0, y: from.1, radius }, tip: Disc { x: to.0, y: to.1, radius } }
}

pub fn with_tine(antler: Antler, tine: Tine) -> Antler { Antler { tines: antler.tines + [tine] } }

// A limb that's made from generated numbers, near enough to others to meet them.
pub data SmallLimb { base: (i8, i8), tip: (i8, i8), radii: (u8, u8) }

pub fn SmallLimb.limb(self) -> Limb {
  Limb {
    base: Disc { x: Int(@base.0) * 4, y: Int(@base.1) * 4, radius: @radii.0 / 4 },
    tip: Disc { x: Int(@tip.0) * 4, y: Int(@tip.1) * 4, radius: @radii.1 / 4 },
  }
}

// The gap between two limbs, found the slow way, by comparing discs all along both. It's negative
// if they overlap.
pub fn measured_gap(one: Limb, other: Limb, samples: Int = 100) -> F64 {
  var least = F64.infinity()
  for i in 0..=samples {
    (x, y, radius) = sample(one, F64(i) / F64(samples))
    for j in 0..=samples {
      (other_x, other_y, other_radius) = sample(other, F64(j) / F64(samples))
      (across, down) = (other_x - x, other_y - y)
      least = min(least, (across * across + down * down).sqrt() - radius - other_radius)
    }
  }

  least
}

fn sample(limb: Limb, share: F64) -> (F64, F64, F64) {
  (
    F64(limb.base.x) * (1.0 - share) + F64(limb.tip.x) * share,
    F64(limb.base.y) * (1.0 - share) + F64(limb.tip.y) * share,
    F64(limb.base.radius) * (1.0 - share) + F64(limb.tip.radius) * share,
  )
}

// The least gap between the antlers at a pose, found the slow way.
pub fn measured_room(pair: Pair, pose: Pose, samples: Int = 24) -> F64 {
  var least = F64.infinity()
  for limb in pair.loose {
    placed = pose.place(limb)
    for fixed in pair.fixed {
      reach = fixed.axis().length() + placed.axis().length() + 400.0
      if (fixed.base.center() - placed.base.center()).length() > reach { continue }
      least = min(least, measured_gap(fixed, placed, samples))
    }
  }

  least
}

// A box with a slot in its top, and a bar that's too long to go through that sideways. From
// `in_the_box`, the bar has to be stood on end and then lifted out.
pub const bar_and_box = Pair {
  fixed: [
    rod((-300, -1000), (-1000, -1000)),
    rod((-1000, -1000), (-1000, 1000)),
    rod((-1000, 1000), (1000, 1000)),
    rod((1000, 1000), (1000, -1000)),
    rod((1000, -1000), (300, -1000)),
  ],
  loose: [rod((-700, 0), (700, 0))],
}

pub const in_the_box = Pose { x: 0, y: 0, turn: 0 }

pub fn way_out_of_the_box() -> List<Pose> {
  List.filled_by(46, i => Pose { x: 0, y: 0, turn: i * 200 })
    + List.filled_by(20, i => Pose { x: 0, y: (i + 1) * -100, turn: 9000 })
}

// The bar in the box, as a first season.
pub fn box_draft() -> Draft {
  Draft {
    season: 1,
    loose: Antler { tines: [Tine { season: 1, limbs: bar_and_box.loose }] },
    fixed: Antler { tines: [Tine { season: 1, limbs: bar_and_box.fixed }] },
    easing: 10,
    escape: way_out_of_the_box(),
  }
}

// The same draft a season on, with the slot narrowed from the right until the bar has to go out
// 5 mm further left. There's room for that four times.
pub fn season_after(draft: Draft) -> Draft {
  season = draft.season + 1
  x = draft.escape[draft.escape.size - 1].x - 50
  Draft {
    season,
    easing: draft.easing + 1,
    loose: with_tine(draft.loose, Tine { season, limbs: [rod((0, 0), (100, 0))] }),
    fixed: with_tine(draft.fixed, Tine { season, limbs: [rod((300, -1000), (x + 105, -1000))] }),
    escape: way_out_of_the_box()
      .map(pose => if pose.turn == 9000 { Pose { ..pose, x } } else { pose }),
  }
}

// The same draft and escape a season on, with a spur on the box's right and a stub on the bar.
pub fn with_idle_tines(draft: Draft, stub: Length = 100) -> Draft {
  season = draft.season + 1
  Draft {
    ..draft,
    season,
    easing: draft.easing + 1,
    loose: with_tine(draft.loose, Tine { season, limbs: [rod((0, 0), (0, stub))] }),
    fixed: with_tine(draft.fixed, Tine { season, limbs: [rod((1000, 0), (1400, 0))] }),
  }
}

// The same draft, but of other stags, whose box has had a spur since this season.
pub fn with_spur(draft: Draft, season: Int) -> Draft {
  spur = Tine { season, limbs: [rod((-1000, 0), (-1400, 0))] }
  Draft { ..draft, fixed: with_tine(draft.fixed, spur) }
}

const full_grown_json: [u8] = embed "full_grown.json"

// A pair that the search grew for 14 seasons, with 56 tines. Growing it again would take minutes.
pub fn full_grown_draft() -> Draft {
  json.try_decode<Draft>(full_grown_json.utf8_lossy()) else panic("it was written from a Draft")
}

const pair_104_json: [u8] = embed "pair_104.json"

// The first season from seed 104, which takes seconds to search for.
pub fn pair_104_draft() -> Draft {
  json.try_decode<Draft>(pair_104_json.utf8_lossy()) else panic("it was written from a Draft")
}

const pair_106_json: [u8] = embed "pair_106.json"

// Season 15 from seed 106, which is the oldest pair that the tests have.
pub fn pair_106_draft() -> Draft {
  json.try_decode<Draft>(pair_106_json.utf8_lossy()) else panic("it was written from a Draft")
}

const pair_224_json: [u8] = embed "pair_224.json"

// The first season from seed 224, which has a wedge that's hard to come to rest in.
pub fn pair_224_draft() -> Draft {
  json.try_decode<Draft>(pair_224_json.utf8_lossy()) else panic("it was written from a Draft")
}

// The least gap while the antler goes straight from one pose to another, looking every millimeter
// or two. The thinnest tip is over 3 mm across, so it can't slip through between looks.
pub fn measured_room_between(pair: Pair, from: Pose, to: Pose) -> F64 {
  travel = (to.center() - from.center()).length() + (to.radians() - from.radians()).abs() * 5000.0
  looks = (travel / 20.0).ceil().to_int_clamped(1, 10_000)
  var least = F64.infinity()
  for look in 1..=looks {
    least = min(least, measured_room(pair, from.toward(to, F64(look) / F64(looks)), 12))
  }

  least
}
