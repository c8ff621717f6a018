// The moves that Back can take back, each by the place in the trail where it began.
import ../rules/route { Route }

pub type Moves { pub readonly ended: List<Size> = [], pub readonly under_way: Size? = none }

pub fn Moves.new() -> Moves { Moves {} }

pub spec fn Moves.are_on(self, trail: Route) -> Bool {
  (@under_way else 0) < trail.poses.size and every began in @ended { began < trail.poses.size }
}

// Begins a move at the trail's end, unless one is under way.
pub fn Moves.begin(edit self, trail: Route) {
  claim @ended == old @ended and @under_way == (old @under_way else trail.poses.size - 1)

  if @under_way is none { @under_way = trail.poses.size - 1 }
}

// The moves that count, if any that's under way ends now. One that ends where it began doesn't.
pub spec fn Moves.counted(self, trail: Route) -> [Size] {
  if @under_way is some(began) and trail.poses.get(began) != trail.end() {
    @ended + [began]
  } else {
    @ended
  }
}

pub fn Moves.end(edit self, trail: Route) {
  proved require @are_on(trail)
  claim @under_way is none and @ended == old @counted(trail)

  if @under_way.take() is some(began) and trail.poses[began] != trail.end() { @ended.push(began) }
}

pub fn Moves.last(self, trail: Route) -> Size? {
  proved require @are_on(trail)
  claim result == @counted(trail).last()

  if @under_way is some(began) and trail.poses[began] != trail.end() {
    began
  } else {
    @ended.last()
  }
}

pub fn Moves.take_last(edit self, trail: Route) -> Size? {
  proved require @are_on(trail)
  claim result == old @last(trail) and @under_way is none and @are_on(trail)
  claim old @counted(trail) == if result is some(began) { @ended + [began] } else { @ended }

  @end(trail)
  @ended.pop()
}
