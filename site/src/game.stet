// Which tangle is being played, and how far the player has got with it.
import json { Json }
import storage
import worker
import ./growing/seasons
import ./play/push { Push }
import ./rules/pair { skin }
import ./rules/pose { Pose, at_rest }
import ./rules/route { Route }
import ./rules/tangle { Draft, Tangle }

pub type Phase = growing | locked | free

pub var phase = Phase.growing
pub var tangle: Tangle? = none

// Every pose that the loose antler has had in this try. It's only ever moved by adding to this.
pub var trail: Route? = none

// The poses of the earlier tries at this tangle.
pub var abandoned: List<List<Pose>> = []

// True if the search couldn't be started, as when its script didn't load.
pub var has_failed = false

pub live pose = @trail?.end() else at_rest
pub live has_moved = (@trail?.poses.size else 0) > 1

data Saved { draft: Draft? = none }
Saved is Json

live saved = storage.slot("antlers", Saved {})

// What was saved is checked like any other draft, since anything may have written it.
task resume {
  if @saved.value.draft is some(draft) and Tangle.of(draft) is some(checked) {
    offer(checked)
  } else {
    start_new_pair()
  }
}

pub action start_new_pair() {
  restart if running

  @has_failed = false
  @phase = :growing
  seed = Random.below(1_000_000_000)
  draft = await worker.run(() => seasons.first_season(seed)) else {
    @has_failed = true
    return
  }

  offer(Tangle.of(draft) else panic("the search only proposes escapes that it has checked"))
}

fn offer(next: Tangle) {
  @saved.set(Saved { draft: next.draft })
  @tangle = next
  @trail = Route.starting_at(next.escape.pair, next.escape.start(), skin)
  @abandoned = []
  @phase = :locked
}

pub fn start_over() {
  if @phase != :locked or not @has_moved { return }
  last_try = @trail else return
  @abandoned.push(last_try.poses)
  @trail = Route.starting_at(last_try.pair, last_try.start(), skin)
}

// Takes one short step. Returns false if the antler didn't move.
pub fn step(wanted: Push) -> Bool {
  if @phase != :locked { return false }
  if edit @trail is some(trail) and push.step(edit trail, wanted) {
    if trail.pair.is_free(trail.end()) { @phase = :free }
    return true
  }

  false
}
