// Which tangle is being played.
import worker
import ./growing/seasons
import ./rules/tangle { Tangle }

pub var tangle: Tangle? = none

// True if the search couldn't be started, as when its script didn't load.
pub var has_failed = false

pub action start_new_pair() {
  restart if running

  @has_failed = false
  seed = Random.below(1_000_000_000)
  draft = await worker.run(() => seasons.first_season(seed)) else {
    @has_failed = true
    return
  }

  @tangle = Tangle.of(draft) else panic("the search only proposes escapes that it has checked")
}

task begin { start_new_pair() }
