// Feels the way ahead of the loose antler, which only follows when that gets it somewhere. In a
// wedge, steps go to and fro too finely to see. They sometimes work loose, so they're still tried.
import ./hand { Hand }
import ./owed { steps_per_frame }
import ./push { Push }
import ../rules/pose { Pose }
import ../rules/route { Route }

// A movement this long is plain to see, whichever way it goes.
const plain_distance = 30.0

// `way` leads from the antler to where the steps have got to. `reached` has the poses that the
// antler has been taken to since the hand last moved.
pub type Feeler { way: Route, hand: Hand = Hand(), reached: Set<Pose> = Set() }

pub fn Feeler.new(trail: Route) -> Feeler { Feeler { way: trail.at_end() } }

// Follows the hand for a frame, and adds what the keys and the wheel ask. Returns the way for the
// antler to take, which is none if it should stay where it is.
pub fn Feeler.advance(edit self, hand: Hand, extra: Push) -> Route? {
  // A still hand never takes the antler round and round.
  claim if result is some(way) and not way.pair.is_free(way.end()) {
    @reached.has(way.end()) and not (hand == old @hand and (old @reached).has(way.end()))
  }

  claim identical(@hand, hand)
  claim if hand == old @hand {
    every pose in old @reached { @reached.has(pose) }
  }

  if hand != @hand { @reached = Set() }
  @hand = hand
  var left = extra
  for _ in 0..steps_per_frame {
    if not push.step(edit @way, hand.push(@way.end()).with_step_of(edit left)) { break }
    if @way.pair.is_free(@way.end()) { return @take_way() }
  }

  straighten(edit @way)
  if @reached.has(@way.end()) or not is_headway(@way.start(), @way.end(), hand, extra) {
    return none
  }

  @reached.add(@way.end())
  @take_way()
}

fn Feeler.take_way(edit self) -> Route {
  rest = @way.at_end()
  replace(edit @way, rest)
}

// Steps that double back would add travel that's never drawn.
fn straighten(edit way: Route) {
  if way.length() <= 1.5 * way.start().distance_to(way.end()) { return }
  var straight = way.up_to(0)
  if way.end() == way.start() or straight.step_to(way.end()) { way = straight }
}

// Whether a movement goes the way that's asked. A twist may shove the antler against a slide, so
// it's judged first. The hand has the say over whatever it holds, since it pulls that back.
fn is_headway(from: Pose, to: Pose, hand: Hand, extra: Push) -> Bool {
  (before, after) = (hand.push(from), hand.push(to))
  if from.distance_to(to) >= plain_distance {
    true
  } else if to.turn != from.turn {
    twist = if before.twist == after.twist { extra.twist } else { before.twist + after.twist }
    twist * F64(to.turn - from.turn) > 0.0
  } else if before.slide == after.slide {
    extra.slide.dot(to.center() - from.center()) > 0.0
  } else {
    after.slide.length() < before.slide.length()
  }
}
