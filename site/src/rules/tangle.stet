// A puzzle that's fit to offer. The page only plays Tangles, and these are the only ways to make
// one.
import json { Json }
import ./antler { Antler }
import ./limb { Disc, Limb, millimeter }
import ./pair { Pair, is_blocked, most_reach }
import ./pose { Pose }
import ./route { Route }
import ./travel { Odometer }

// An escape keeps the antlers this far apart, all the way.
pub const comfortable_gap = 4 * millimeter

// What a search proposes, or what was saved. Nothing in it has been checked. `easing` measures how
// hard it is, in millimeters.
pub data Draft { season: Int, loose: Antler, fixed: Antler, easing: Int, escape: List<Pose> }
pub Draft is Json

pub fn Draft.pair(self) -> Pair {
  claim is_made_of(result.fixed, @fixed) and is_made_of(result.loose, @loose)

  Pair { fixed: @fixed.limbs(), loose: @loose.limbs() }
}

// Whether these are a later draft's antlers as they were in this season, with none of the later
// tines.
pub fn Draft.is_season_of(self, newest: Draft) -> Bool {
  @season <= newest.season
    and @loose.tines == newest.loose.tines_by(@season)
    and @fixed.tines == newest.fixed.tines_by(@season)
}

// Whether two drafts' antlers were the same up to a season.
pub fn Draft.shares_tines(self, other: Draft, season: Int) -> Bool {
  @loose.tines_by(season) == other.loose.tines_by(season)
    and @fixed.tines_by(season) == other.fixed.tines_by(season)
}

// The antlers as they were in a season. It keeps this draft's easing and its escape, which has no
// less room among fewer tines.
pub fn Draft.in_season(self, season: Int) -> Draft? {
  claim if result is some(draft) { draft.season == season and draft.is_season_of(self) }

  (loose, fixed) = (@loose.tines_by(season), @fixed.tines_by(season))
  if season > @season or loose.is_empty() or fixed.is_empty() { return none }
  Draft { ..self, season, loose: Antler { tines: loose }, fixed: Antler { tines: fixed } }
}

// Every limb of the antler is solid, and nothing else is.
spec fn is_made_of(solid: [Limb], antler: Antler) -> Bool {
  (every tine in antler.tines {
    every limb in tine.limbs { solid.has(limb) }
  })
    and every limb in solid {
      any tine in antler.tines { tine.limbs.has(limb) }
    }
}

pub type Tangle { pub readonly draft: Draft, pub readonly escape: Route }
  // The escape is for these very antlers, is comfortable, and takes them from locked to free.
  claim @escape.pair == @draft.pair() and @escape.poses == @draft.escape
  claim @escape.gap >= 40
  claim not @escape.pair.is_free(@escape.start()) and @escape.pair.is_free(@escape.end())
  // The loose antler is short enough for the skin to cover the arcs that it turns through.
  claim every limb in @escape.pair.loose {
    every disc in [limb.base, limb.tip] { disc.x * disc.x + disc.y * disc.y <= 8000 * 8000 }
  }

// It's none unless the draft's escape holds up.
pub fn Tangle.of(draft: Draft) -> Tangle? {
  claim if result is some(tangle) { tangle.draft == draft }

  escape = try Route.through(draft.pair(), draft.escape, comfortable_gap)
  if escape.pair.is_free(escape.start()) or not escape.pair.is_free(escape.end()) { return none }
  if not escape.pair.loose.all(limb => is_in_reach(limb.base) and is_in_reach(limb.tip)) {
    return none
  }

  Tangle { draft, escape }
}

fn is_in_reach(disc: Disc) -> Bool { disc.x * disc.x + disc.y * disc.y <= most_reach * most_reach }

// Travel and the map follow the same point in every season, which is the one that first reached
// deepest into the other antler.
pub fn Tangle.marked_tip(self) -> Disc {
  points = @draft.loose.tines.filter(tine => tine.season <= 1).map(tine => tine.point())
  points.max_by(point => point.x) else @draft.loose.tines[0].point()
}

// The travel of the page's own escape, in millimeters.
pub fn Tangle.par(self) -> Int { Odometer.along(@escape, @marked_tip()).millimeters() }

// It's none unless the draft is also these same antlers a season on, and is harder: its figure is
// higher, and its tines are in the way of this one's escape.
pub fn Tangle.followed_by(self, draft: Draft) -> Tangle? {
  claim if result is some(next) { next.draft == draft and next.follows(self) }

  if draft.season <= @draft.season or draft.season - 1 != @draft.season { return none }
  if draft.easing <= @draft.easing { return none }
  if not draft.loose.has_grown_from(@draft.loose) or not draft.fixed.has_grown_from(@draft.fixed) {
    return none
  }

  if not draft.pair().blocks(@escape.poses) { return none }
  Tangle.of(draft)
}

pub spec fn Tangle.follows(self, last: Tangle) -> Bool {
  @draft.season == last.draft.season + 1
    and @draft.easing > last.draft.easing
    and keeps_and_adds(last.draft.loose, @draft.loose)
    and keeps_and_adds(last.draft.fixed, @draft.fixed)
    and is_blocked(@escape.pair, last.escape.poses)
}

spec fn keeps_and_adds(before: Antler, after: Antler) -> Bool {
  after.tines.size > before.tines.size and every i, tine in before.tines { after.tines[i] == tine }
}
