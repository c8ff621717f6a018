// Which tangle is being played, and how far the player has got with it.
import json { Json }
import storage
import ./animation { ease, next_frame }
import ./play/push { Push }
import ./rules/pair { skin }
import ./rules/pose { Pose, at_rest }
import ./rules/route { Route }
import ./rules/tangle { Draft, Tangle }
import ./rules/vector { Vector }
import ./searches { Searches }

const parting_distance = 1300.0
const parting_seconds = 0.7

pub type Phase = growing | locked | parting | free | full_grown

// The next season is searched for while this one is being played.
type Upcoming = searching | ready(Tangle) | full_grown | unavailable

pub var phase = Phase.growing
pub var tangle: Tangle? = none
var upcoming = Upcoming.searching

// How many tangles have been offered since the page loaded.
pub var offers = 0

// Every pose that the loose antler has had in this try. It's only ever moved by adding to this.
pub var trail: Route? = none

// The earlier tries at this tangle.
pub var abandoned: List<Route> = []

// True if the search couldn't be started, as when its script didn't load.
pub var has_failed = false

pub live pose = @trail?.end() else at_rest
pub live has_moved = (@trail?.poses.size else 0) > 1

data Saved { draft: Draft? = none, is_solved: Bool = false }
Saved is Json

live saved = storage.slot("antlers", Saved {})

// What was saved is checked like any other draft, since anything may have written it.
task resume {
  last_visit = @saved.value
  if last_visit.draft is some(draft) and Tangle.of(draft) is some(checked) {
    offer(checked)
    if last_visit.is_solved { grow() }
  } else {
    start_new_pair()
  }
}

pub action start_new_pair() {
  restart if running

  celebrate.stop()
  grow.stop()
  search_ahead.stop()
  @upcoming = :searching
  (@phase, @has_failed) = (:growing, false)
  :found(draft) = await Searches.first_season() else {
    @has_failed = true
    return
  }

  begin(Tangle.of(draft) else panic("the search only proposes escapes that it has checked"))
}

action search_ahead(current: Tangle) {
  restart if running

  @upcoming = :searching
  @upcoming = match await Searches.next_season(current.draft) {
    :found(draft) =>
      :ready(current.followed_by(draft) else panic("the search keeps the rules of growth"))
    :full_grown => :full_grown
    else => :unavailable
  }
}

// Goes on to the next season, once it has been found.
pub action grow() {
  skip if running

  (@phase, @has_failed) = (:growing, false)
  if @upcoming is :unavailable and @tangle is some(current) { search_ahead(current) }
  await until @upcoming is not :searching
  match @upcoming {
    :ready(next) => begin(next)
    :full_grown => @phase = :full_grown
    else => @has_failed = true
  }
}

pub fn try_again() {
  if @upcoming is :unavailable { grow() } else { start_new_pair() }
}

fn begin(next: Tangle) {
  @saved.set(Saved { draft: next.draft })
  offer(next)
}

fn offer(next: Tangle) {
  @offers += 1
  search_ahead(next)
  @tangle = next
  @trail = Route.starting_at(next.escape.pair, next.escape.start(), skin)
  @abandoned = []
  @phase = :locked
}

pub fn start_over() {
  if @phase != :locked or not @has_moved { return }
  last_try = @trail else return
  @abandoned.push(last_try)
  @trail = Route.starting_at(last_try.pair, last_try.start(), skin)
}

// Takes one short step. Returns false if the antler didn't move.
pub fn step(wanted: Push) -> Bool {
  if @phase != :locked { return false }
  if edit @trail is some(trail) {
    if not push.step(edit trail, wanted) { return false }
    if trail.pair.is_free(trail.end()) { celebrate() }
  }

  true
}

// The pale stag steps back from the other, which becomes the end of the player's trail.
action celebrate() {
  restart if running

  @phase = :parting
  @saved.set(Saved { draft: @tangle?.draft, is_solved: true })
  from = @pose
  way_apart = @trail?.pair.widest_parting(from) else return
  direction = if way_apart.x < 0.0 { Vector { x: -1.0 } } else { way_apart }
  var last_frame: F64? = none, elapsed = 0.0
  while elapsed < parting_seconds {
    elapsed += await next_frame(edit last_frame)
    place = from.center() + direction * parting_distance * ease(elapsed / parting_seconds)
    if edit @trail is some(trail) { _ = trail.glide_to(Pose.at(place, from.radians())) }
  }

  @phase = :free
}
