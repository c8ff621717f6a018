// A movement of the loose antler. The player's own trail, the escape that the page finds and the
// replay are all Routes, so none of them can take one antler through the other.
import ./clearance { ends_without_overlap, overlap }
import ./limb { Thickness }
import ./pair { Pair, is_blocked, is_clear_step, most_step_turn, skin, step_retraces }
import ./pose { Pose, instants, is_in_step }

pub type Route {
  pub readonly pair: Pair,
  pub readonly gap: Thickness,
  pub readonly poses: List<Pose>,
}
  claim @gap >= skin and @poses.size > 0
  // The antlers are at least `gap` apart at the start, and all the way through every step.
  claim is_clear_step(@pair, @poses[0], @poses[0], @gap)
  claim every i in 1..@poses.size { is_clear_step(@pair, @poses[i - 1], @poses[i], @gap) }

// It's none if the antlers are too close at the start.
pub fn Route.starting_at(pair: Pair, start: Pose, gap: Thickness) -> Route? {
  claim if result is some(route) {
    route.pair == pair and route.gap == gap and route.poses == [start]
  }

  if gap < skin or not pair.allows(start, start, gap) { return none }
  Route { pair, gap, poses: [start] }
}

// It's none unless every step is clear.
pub fn Route.through(pair: Pair, poses: [Pose], gap: Thickness) -> Route? {
  claim if result is some(route) {
    route.pair == pair and route.gap == gap and route.poses == poses
  }

  var route = try Route.starting_at(pair, try poses.first(), gap)
  for i in 1..poses.size {
    if not route.step_to(poses[i]) { return none }
  }

  route
}

pub fn Route.start(self) -> Pose {
  claim @poses.first() == result

  @poses[0]
}

pub fn Route.end(self) -> Pose {
  claim @poses.last() == result

  @poses[@poses.size - 1]
}

// Whether a pose is one of the route's own, or is partway through one of its steps.
pub spec fn Route.passes(self, pose: Pose) -> Bool {
  @poses.has(pose) or any i in 1..@poses.size { is_in_step(@poses[i - 1], @poses[i], pose) }
}

// Whether two routes are for the same antlers, and start at the same pose.
pub fn Route.sets_out_like(self, other: Route) -> Bool {
  claim result == (@pair == other.pair and @poses[0] == other.poses[0])

  @start() == other.start() and @pair == other.pair
}

// Whether the antlers can get from this route's start to a pose, by clear steps alone.
pub spec fn Route.can_lead_to(self, pose: Pose) -> Bool {
  any route: Route { route.sets_out_like(self) and route.passes(pose) }
}

pub spec fn Route.is_never_free(self) -> Bool {
  every pose in @poses { not @pair.is_free(pose) }
}

// Whether it's an earlier route, with any number of steps added to its end.
pub spec fn Route.continues(self, earlier: Route) -> Bool {
  @pair == earlier.pair
    and @gap == earlier.gap
    and @poses.size >= earlier.poses.size
    and every i, pose in earlier.poses { @poses[i] == pose }
}

// Returns false, and stays where it is, if the way isn't clear.
pub fn Route.step_to(edit self, pose: Pose) -> Bool {
  claim @pair == old @pair and @gap == old @gap
  claim @poses == if result { old @poses + [pose] } else { old @poses }

  if not @pair.allows(@end(), pose, @gap) { return false }
  @poses.push(pose)
  true
}

// Goes straight to a pose, in steps of about this length. If any is blocked, it takes none of them.
// With `stays_locked`, a step that would free the antlers counts as blocked.
pub fn Route.go_straight_to(
  edit self,
  pose: Pose,
  stride: F64 = 80.0,
  stays_locked: Bool = false,
) -> Bool {
  claim @continues(old self)
  claim if result { @end() == pose } else { @poses == old @poses }
  claim if stays_locked and old @is_never_free() { @is_never_free() }

  (from, size) = (@end(), @poses.size)
  by_turn = (pose.turn - from.turn).abs().ceil_div(most_step_turn - 1)
  steps = max((from.distance_to(pose) / stride).ceil().to_int_clamped(1, 100_000), by_turn)
  for step in 1..=steps {
    next = if step == steps { pose } else { from.toward(pose, F64(step) / F64(steps)) }
    if not @step_to(next) or (stays_locked and @pair.is_free(next)) {
      @poses.truncate(size)
      return false
    }
  }

  true
}

// The same steps backward, from the end as far as the pose at `first`.
pub fn Route.back_to(self, first: Size) -> Route {
  proved require first < @poses.size
  claim result.pair == @pair and result.gap == @gap
  claim result.start() == @end() and result.end() == @poses[first]
  claim every pose in result.poses { @poses.has(pose) }

  proof can_be_retraced(self)
  Route { ..self, poses: @poses[first..].reversed() }
}

// The same steps from the start, as far as the pose at `last`.
pub fn Route.up_to(self, last: Size) -> Route {
  proved require last < @poses.size
  claim result.pair == @pair and result.gap == @gap and result.poses == @poses[..last + 1]

  Route { ..self, poses: @poses[..last + 1] }
}

// A route with no steps yet, from where this one ends.
pub fn Route.at_end(self) -> Route { @back_to(@poses.size - 1) }

// Goes on along another route, which loses the steps that are taken.
pub fn Route.take_steps(edit self, edit ahead: Route, count: Size) {
  proved require @leads_into(ahead) and count < ahead.poses.size
  claim @leads_into(ahead) and @continues(old self)
  claim @poses == old @poses + old ahead.poses[1..count + 1]
  claim ahead.poses == old ahead.poses[count..]

  proof can_be_retraced(ahead)
  @poses.extend(ahead.poses[1..count + 1])
  ahead.poses.remove_range(0, count)
}

// Whether another route of the same kind starts where this one ends.
pub fn Route.leads_into(self, next: Route) -> Bool {
  @pair == next.pair and @gap == next.gap and @end() == next.start()
}

pub fn Route.length(self) -> F64 {
  var total = 0.0
  for i in 1..@poses.size { total += @poses[i - 1].distance_to(@poses[i]) }
  total
}

// The most steps that leave at least this length, or all of it if it's shorter.
pub fn Route.steps_until(self, left: F64) -> Size {
  claim result < @poses.size
  claim if left <= 0.0 { result == @poses.size - 1 }

  var steps = @poses.size - 1, rest = 0.0
  while steps > 0 and rest < left {
    rest += @poses[steps - 1].distance_to(@poses[steps])
    steps -= 1
  }

  steps
}

// The pose that's this share of the route's length along it, from 0 to 1.
pub fn Route.pose_along(self, share: F64) -> Pose {
  claim @passes(result)
  claim if share <= 0.0 { result == @start() }
  claim if share >= 1.0 { result == @end() }

  if share <= 0.0 { return @start() }
  if share >= 1.0 { return @end() }
  var left = share * @length()
  for i in 1..@poses.size {
    step = @poses[i - 1].distance_to(@poses[i])
    if left < step {
      instant = (left / step * F64(instants)).round().to_int_clamped(0, instants)
      return @poses[i - 1].during_step(@poses[i], instant)
    }

    left -= step
  }

  @end()
}

// A route may be cut at any pose, and any of its steps may be taken backward.
proof fn can_be_retraced(route: Route) {
  claim every i in 1..route.poses.size {
    is_clear_step(route.pair, route.poses[i], route.poses[i - 1], route.gap)
      and is_clear_step(route.pair, route.poses[i], route.poses[i], route.gap)
  }

  prove every i in 1..route.poses.size {
    is_clear_step(route.pair, route.poses[i], route.poses[i - 1], route.gap)
      and is_clear_step(route.pair, route.poses[i], route.poses[i], route.gap)
  } by {
    step_retraces(route.pair, route.poses[i - 1], route.poses[i], route.gap)
  }
}

// No route goes by a way that its antlers block.
pub proof fn is_never_blocked(route: Route) {
  claim not is_blocked(route.pair, route.poses)

  prove every i, pose in route.poses {
    every loose in route.pair.loose {
      every fixed in route.pair.fixed { not overlap(fixed, pose.place(loose)) }
    }
  } by {
    ends_without_overlap(
      fixed,
      route.poses[max(i - 1, 0)].place(loose),
      pose.place(loose),
      route.gap,
    )
  }
}

// How much twisting there is from each pose to the next, in both directions together.
pub fn degrees_twisted(poses: [Pose]) -> Int {
  var total = 0
  for i in 1..poses.size { total += (poses[i].turn - poses[i - 1].turn).abs() }
  (total + pose.degree / 2) / pose.degree
}
