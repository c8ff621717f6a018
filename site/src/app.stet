// A puzzle in which one antler is slid and twisted out of another.
import site
import widgets/dialog
import ./back
import ./begin_again
import ./book
import ./game
import ./play/best { Best }
import ./play/lifetime { Lifetime, Purpose }
import ./play/puzzle { Puzzle }
import ./resuming
import ./room
import ./saving
import ./searches { InAWorker, Searches }
import ./steering
import ./store
import ./views/playing { Playing }
import ./views/seasons { BestsLeftOut, Footer, FullGrown, Growing, Unsaved, title }
import ./views/solved { Onward, Solved }
import ./views/stage { Stage }
import ./visits

const config = site.Config { base: "./", wasm: ["site/src/growing/seasons"] }

with Searches = InAWorker {}

// The newest antlers only change by growing, so these are the only other ways to get new ones. The
// page may begin at a later season only with what was saved.
claim never uses Lifetime.new except [resuming.resume, begin_again.start_new_pair]

claim never uses Puzzle.resumed except [
  resuming.resume,
  Best.read,
  visits.without_best,
  visits.reopened,
]

claim never uses Puzzle.young except [begin_again.start_new_pair]

// There's one way to save a season, and it goes by the rules of Saved.update.
claim never uses Storage.set except [saving.write_season, store.set]

// Nor is a best written without first being weighed against the saved one.
claim never uses room.write_best except [book.save]

// Only young stags empty the book.
claim never uses book.erase except [begin_again.start_new_pair]

table status(phase: game.Phase, purpose: Purpose?, season: Int) -> Str {
  :resuming         | _           | _ => "Finding your place…"
  :growing          | _           | _ => "The antlers are growing…"
  :locked           | some(_)     | _ => "Here they are again, just as they locked. See how short a way out you can find."
  :locked           | _           | 1 => "Two stags are stuck, and would like some help. Slide and twist the pale antler until it comes free."
  :locked           | _           | _ => "A year older and no wiser, they've done it again. The green tines are new."
  :free             | some(:look) | _ => "This is your best escape from this season."
  :parting or :free | _           | _ => "Free! Both stags are much obliged."
  :solved           | _           | _ => "You've freed these two, but there's no best to show for it yet."
  :full_grown       | _           | _ => "These two may have reached full growth. No harder tangle was found in their antlers, though another search sometimes finds one."
}

view Page() {
  <main
    class="game dark sky-{game.season % 4}"
    on.keydown={
      steering.key_down(event)
      back.key_down(event)
    }
    on.keyup={steering.key_up(event)}
    // The browser's menu takes the keys while it's open.
    on.contextmenu={steering.let_go_of_keys()}
  >
    <Stage/>
    <aside tabindex="-1">
      <header>
        <h1>"Locked Antlers"</h1>
        <p class="season">{title(game.season)}</p>
      </header>
      if saving.is_unsaved { <Unsaved/> }
      if not book.left_out.is_empty() { <BestsLeftOut/> }
      <p role="status">{status(game.phase, game.purpose, game.season)}</p>
      match game.phase {
        :growing => <Growing/>
        :locked => <Playing/>
        :free => if game.tangle is some(tangle) { <Solved tangle={tangle}/> }
        :solved => <Onward/>
        :resuming | :parting => {}
        :full_grown => <FullGrown/>
      }
      if game.tangle is some(tangle) {
        <Footer draft={tangle.draft}/>
      }
    </aside>
    <dialog.ConfirmDialog/>
  </main>
}
