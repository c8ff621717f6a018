// A pair of antlers that's being grown, with the charts that say how it could be undone.
import ./chart { Chart }
import ./search { Search }
import ./sprouts { Side }
import ../rules/antler { Antler, Tine }
import ../rules/limb { millimeter }
import ../rules/pair { Pair }
import ../rules/pose { Pose, at_rest, hinge }
import ../rules/route { Route }
import ../rules/smoothing { smoothed }
import ../rules/tangle { Draft, comfortable_gap }

// How hard a tangle is comes from a chart that allows any squeeze, since a player may find one. Its
// escape comes from a chart that leaves a comfortable gap, and some more for the chart's
// coarseness.
const tight_margin = -5.0
const roomy_margin = F64(comfortable_gap) + 14.0

// New tines for each antler.
pub data Growth { loose: List<Tine> = [], fixed: List<Tine> = [] }

pub type Thicket {
  pub readonly loose: Antler,
  pub readonly fixed: Antler,
  tight: Chart,
  roomy: Chart,
}

pub fn Thicket.of(loose: Antler, fixed: Antler) -> Thicket {
  pair = Pair { fixed: fixed.limbs(), loose: loose.limbs() }
  Thicket {
    loose,
    fixed,
    tight: Chart.of(pair, hinge, tight_margin),
    roomy: Chart.of(pair, hinge, roomy_margin),
  }
}

pub fn Thicket.pair(self) -> Pair { Pair { fixed: @fixed.limbs(), loose: @loose.limbs() } }

pub fn Thicket.antler(self, side: Side) -> read Antler {
  if side == :left { @loose } else { @fixed }
}

// The same antlers with more tines. It's none if those would leave no comfortable way through.
pub fn Thicket.with_growth(self, growth: Growth) -> Thicket? {
  loose = Antler { tines: copy @loose.tines + growth.loose }
  fixed = Antler { tines: copy @fixed.tines + growth.fixed }
  new_meetings = [
    Pair { fixed: fixed.limbs(), loose: growth.loose.flat_map(tine => tine.limbs) },
    Pair { fixed: growth.fixed.flat_map(tine => tine.limbs), loose: @loose.limbs() },
  ]

  if not new_meetings.all(pair => pair.allows(at_rest, at_rest, comfortable_gap)) { return none }

  var roomy = copy @roomy
  for pair in new_meetings { roomy.close_where_touching(pair) }
  if Search.of(roomy.open) is none { return none }

  var tight = copy @tight
  for pair in new_meetings { tight.close_where_touching(pair) }
  Thicket { loose, fixed, tight, roomy }
}

// The least easing that frees the antlers, in millimeters.
pub fn Thicket.easing(self) -> Int? {
  (try Search.of(@tight.open)).easing() * chart.cell / millimeter
}

// The poses along the way that needs the least easing, however tight it is.
pub fn Thicket.easiest_way(self) -> List<Pose>? {
  (try Search.of(@tight.open)).way().map(spot => @tight.pose_at(spot))
}

// How much room is left to move in. More of it means more dead ends, and more scope for later
// seasons.
pub fn Thicket.room(self) -> F64 { search.room(@roomy.open) }

// It's none if the chart's way through doesn't hold up when it's followed exactly.
pub fn Thicket.draft(self, season: Int) -> Draft? {
  escape = smoothed(try @escape())
  Draft { season, loose: @loose, fixed: @fixed, easing: try @easing(), escape: escape.poses }
}

fn Thicket.escape(self) -> Route? {
  pair = @pair()
  var escape = try Route.starting_at(pair, at_rest, comfortable_gap)
  for spot in (try Search.of(@roomy.open)).way()[1..] {
    if not escape.step_to(@roomy.pose_at(spot)) { return none }
    if pair.is_free(escape.end()) { return escape }
  }

  // Beyond the chart's last slice, what's left is a straight pull.
  pull = pair.widest_parting(escape.end()) * 80.0
  while not pair.is_free(escape.end()) {
    here = escape.end()
    if escape.poses.size > 2000
        or not escape.step_to(Pose.at(here.center() + pull, here.radians())) {
      return none
    }
  }

  escape
}
