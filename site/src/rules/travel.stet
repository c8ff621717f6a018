// How far the marked tip goes along a route, until the antlers are first free.
import ./limb { Disc }
import ./pose { Pose }
import ./route { Route }

// Steps are added up in whole micrometers, so that the sum is exact.
fn micrometers(tip: Disc, from: Pose, to: Pose) -> Int {
  step = to.locate(tip.center()) - from.locate(tip.center())
  (step.length() * 100.0).round().to_int_clamped(0, 1_000_000_000)
}

spec fn path_length(tip: Disc, poses: [Pose], steps: Int) -> Int {
  range_list(0, steps).sum(i => micrometers(tip, poses[i], poses[i + 1]))
}

// A route only grows at its end, so this keeps its place and measures just the new steps.
pub type Odometer { pub readonly tip: Disc, pub readonly steps: Size = 0, length: Int = 0 }

pub fn Odometer.new(tip: Disc) -> Odometer { Odometer { tip } }

// It has measured some of the route's first steps, none of which set out from a free pose.
pub spec fn Odometer.is_on(self, route: Route) -> Bool {
  @steps < route.poses.size
    and @length == path_length(@tip, route.poses, @steps)
    and every i in 0..@steps { not route.pair.is_free(route.poses[i]) }
}

// It has measured up to the first pose that's free, or to the end if there's none.
pub spec fn Odometer.has_measured(self, route: Route) -> Bool {
  @is_on(route) and (@steps == route.poses.size - 1 or route.pair.is_free(route.poses[@steps]))
}

pub fn Odometer.along(route: Route, tip: Disc) -> Odometer {
  claim result.has_measured(route) and result.tip == tip

  var odometer = Odometer(tip)
  odometer.catch_up(route)
  odometer
}

pub fn Odometer.catch_up(edit self, route: Route) {
  proved require @is_on(route)
  claim @has_measured(route) and @tip == old @tip
  claim @millimeters() >= old @millimeters()

  while @steps < route.poses.size - 1 and not route.pair.is_free(route.poses[@steps]) {
    invariant @is_on(route)

    @length += micrometers(@tip, route.poses[@steps], route.poses[@steps + 1])
    @steps += 1
  }
}

pub fn Odometer.millimeters(self) -> Int { (@length + 500).floor_div(1000) }
