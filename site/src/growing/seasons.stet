// Grows a pair of antlers a season at a time. This runs as Wasm, in a worker.
import random { Rng }
import ./shortcuts
import ./sprouts { Side }
import ./thicket { Growth, Thicket }
import ../rules/antler { Antler, Tine }
import ../rules/pair { is_blocked }
import ../rules/pose { Pose, at_rest }
import ../rules/tangle { Draft }

// Prongs fill the lanes below this one in the first season. It gets its own a little later.
const top_lane = 4

// How much more easing each season aims to need, and the least that will do, in millimeters.
const aimed_rise = 21
const least_rise = 6

// How many barbs are tried in a round. The player is waiting for the first season's.
const round_size = 180
const first_round_size = 40

// After this many rounds with nothing to show, the antlers count as full grown.
const most_rounds = 8

export fn first_season(seed: Int) -> Draft {
  claim resists_each_key(result)

  var rng = random.new(seed)
  loop {
    draft = try_first_season(edit rng) else continue
    if not shortcuts.can_slide_free(draft.pair(), draft.escape[0]) { return draft }
  }
}

fn try_first_season(edit rng: Rng) -> Draft? {
  var thicket = Thicket.of(sprouts.beam(edit rng, :left), sprouts.beam(edit rng, :right))
  for lane in 0..top_lane { thicket = try with_prong(edit rng, thicket, lane, 1) }
  thicket = with_crown(edit rng, with_crown(edit rng, thicket, 1), 1)
  with_barbs(edit rng, thicket, 1, none)
}

// It's none if no way was found to make the tangle harder, so that the antlers are full grown.
export fn next_season(last: Draft, seed: Int) -> Draft? {
  claim if result is some(draft) {
    resists_each_key(draft) and is_blocked(draft.pair(), last.escape)
  }

  var rng = random.new(seed)
  season = last.season + 1
  var thicket = Thicket.of(last.loose, last.fixed)
  if season <= 3 {
    thicket = with_prong(edit rng, thicket, top_lane, season) else thicket
  }

  thicket = with_crown(edit rng, thicket, season)
  for _ in 0..most_rounds {
    if with_barbs(edit rng, thicket, season, last) is some(draft) { return draft }
  }

  none
}

// The same antlers, with the easing and the escape that they were given when they were grown.
export fn with_own_escape(draft: Draft) -> Draft? {
  Thicket.of(draft.loose, draft.fixed).draft(draft.season)
}

fn with_prong(edit rng: Rng, thicket: Thicket, lane: Int, season: Int) -> Thicket? {
  side = if lane % 2 == 0 { Side.left } else { Side.right }
  antler = thicket.antler(side)
  for _ in 0..12 {
    prong = sprouts.prong(edit rng, antler, side, lane, season)
    if not sprouts.has_room(antler, prong) { continue }
    growth = if side == :left { Growth { loose: [prong] } } else { Growth { fixed: [prong] } }
    if thicket.with_growth(growth) is some(grown) { return grown }
  }

  none
}

// Adds a crown tine to each antler, if there's room. These are for looks.
fn with_crown(edit rng: Rng, thicket: Thicket, season: Int) -> Thicket {
  growth = Growth {
    loose: crown_tines(edit rng, thicket.loose, season),
    fixed: crown_tines(edit rng, thicket.fixed, season),
  }

  thicket.with_growth(growth) else thicket
}

fn crown_tines(edit rng: Rng, antler: Antler, season: Int) -> List<Tine> {
  for _ in 0..200 {
    if sprouts.crown_tine(edit rng, antler, season) is some(tine) { return [tine] }
  }

  []
}

data Candidate { thicket: Thicket, merit: F64 }

// Tries a round of barbs that get in the way of the easiest escape, and keeps the best.
fn with_barbs(edit rng: Rng, thicket: Thicket, season: Int, last: read Draft?) -> Draft? {
  claim if result is some(draft) { resists_each_key(draft) }
  claim if result is some(draft) and last is some(before) {
    is_blocked(draft.pair(), before.escape)
  }

  way = try thicket.easiest_way()
  room_before = thicket.room()
  var candidates = List<Candidate>()
  for _ in 0..if season == 1 { first_round_size } else { round_size } {
    invariant if last is some(before) {
      every candidate in candidates { is_blocked(candidate.thicket.pair(), before.escape) }
    }

    grown = thicket.with_growth(try barbs_across(edit rng, thicket, way, season)) else continue
    rise = (grown.easing() else continue) - (last?.easing else 0)
    if rise < least_rise or not both_grew(grown, season) { continue }
    if last is some(before) and not grown.pair().blocks(before.escape) { continue }
    candidates.push(Candidate { merit: merit(rise, grown.room() / room_before), thicket: grown })
  }

  best_draft(candidates, season)
}

fn both_grew(thicket: Thicket, season: Int) -> Bool {
  Side.all.all(side => thicket.antler(side).tines.any(tine => tine.season == season))
}

// The best barbs add about the right amount of easing, and leave the most room.
fn merit(rise: Int, share_of_room_left: F64) -> F64 {
  share_of_room_left - 0.3 * F64((rise - aimed_rise).abs()) / F64(aimed_rise)
}

fn barbs_across(edit rng: Rng, thicket: Thicket, way: [Pose], season: Int) -> Growth? {
  for _ in 0..5000 {
    pose = try rng.choice(way)
    if sprouts.barbs(edit rng, thicket.loose, thicket.fixed, pose, season) is some((loose, fixed)) {
      // A single barb can catch on older ones, and uses up less room than a pair.
      return match if season == 1 { 0 } else { rng.below(6) } {
        1 => Growth { loose: [loose] }
        2 => Growth { fixed: [fixed] }
        else => Growth { loose: [loose], fixed: [fixed] }
      }
    }
  }

  none
}

// The best candidate whose escape holds, and whose barbs really catch.
fn best_draft(take candidates: List<Candidate>, season: Int) -> Draft? {
  claim if result is some(draft) {
    resists_each_key(draft)
      and any candidate in candidates { candidate.thicket.pair() == draft.pair() }
  }

  candidates.sort_with((one, other) => one.merit > other.merit)
  for candidate in candidates {
    if shortcuts.can_twist_free(candidate.thicket.pair(), at_rest) { continue }
    draft = candidate.thicket.draft(season) else continue
    if resists_each_key(draft) { return draft }
  }

  none
}

fn resists_each_key(draft: Draft) -> Bool {
  draft.escape.first() is some(start) and not shortcuts.can_one_key_free(draft.pair(), start)
}
