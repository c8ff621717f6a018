// The moves that Back can take back, each by the place in the trail where it began.
import ../rules/route { Route }

pub type Moves { pub readonly ended: List<Size> = [], pub readonly under_way: Size? = none }

pub fn Moves.new() -> Moves { Moves {} }

pub spec fn Moves.are_on(self, trail: Route) -> Bool {
  (@under_way else 0) < trail.poses.size and every began in @ended { began < trail.poses.size }
}

// The trail's last step begins a move, unless one is under way.
pub fn Moves.note_step(edit self, trail: Route) {
  proved require trail.poses.size > 1
  claim @ended == old @ended and @under_way == (old @under_way else trail.poses.size - 2)

  if @under_way is none { @under_way = trail.poses.size - 2 }
}

// A move that ends where it began doesn't count.
pub fn Moves.end(edit self, trail: Route) {
  proved require @are_on(trail)
  claim @under_way is none
  claim @ended
    == if old @under_way is some(began) and trail.poses[began] != trail.end() {
      old @ended + [began]
    } else {
      old @ended
    }

  if @under_way.take() is some(began) and trail.poses[began] != trail.end() { @ended.push(began) }
}

// Where the last move that counts began, supposing that any that's under way ends now.
pub fn Moves.last(self, trail: Route) -> Size? {
  proved require @are_on(trail)

  if @under_way is some(began) and trail.poses[began] != trail.end() {
    began
  } else {
    @ended.last()
  }
}

pub fn Moves.take_last(edit self, trail: Route) -> Size? {
  proved require @are_on(trail)
  claim result == old @last(trail) and @under_way is none and @are_on(trail)

  // It takes just that one, and the others stay in order.
  claim if result is some(began) {
    if old @under_way == began and trail.poses[began] != trail.end() {
      @ended == old @ended
    } else {
      @ended + [began] == old @ended
    }
  }

  @end(trail)
  @ended.pop()
}
