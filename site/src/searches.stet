// Where the page gets its drafts. It's a port so that a test can make a search slow, or fail.
import worker
import ./growing/seasons
import ./rules/tangle { Draft }

// A search is unavailable if it couldn't be started, as when its script didn't load.
pub port Searches {
  first_season() within forever -> found(Draft) | unavailable
  next_season(last: Draft) within forever -> found(Draft) | full_grown | unavailable
  escape_from(draft: Draft) within forever -> found(Draft) | not_found
}

pub data InAWorker {}

pub InAWorker is Searches {
  fn first_season(self) -> Searches.first_season {
    seed = new_seed()
    :found(await worker.run(() => seasons.first_season(seed)) else return :unavailable)
  }

  fn next_season(self, last: Draft) -> Searches.next_season {
    seed = new_seed()
    match await worker.run(() => seasons.next_season(last, seed)) {
      none => :unavailable
      some(none) => :full_grown
      some(some(draft)) => :found(draft)
    }
  }

  fn escape_from(self, draft: Draft) -> Searches.escape_from {
    found = await worker.run(() => seasons.with_own_escape(draft))
    if found is some(some(own)) { :found(own) } else { :not_found }
  }
}

fn new_seed() -> Int { Random.below(1_000_000_000) }
