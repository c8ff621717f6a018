// A puzzle in which one antler is slid and twisted out of another.
import site
import widgets/dialog
import ./game
import ./play/best { Best }
import ./play/puzzle { Puzzle }
import ./searches { InAWorker, Searches }
import ./steering
import ./store
import ./views/playing { Playing }
import ./views/seasons { Footer, FullGrown, Growing, Unsaved, title }
import ./views/solved { Solved }
import ./views/stage { Stage }

const config = site.Config { base: "./", wasm: ["site/src/growing/seasons"] }

with Searches = InAWorker {}

// A Puzzle's antlers only change by growing, so these are the only other ways to get new ones. The
// page may begin at a later season only with what was saved.
claim never uses Puzzle.resumed except [game.resume, Best.read]
claim never uses Puzzle.young except [game.start_new_pair]

// There's one way to save a season, and it goes by the rules of Saved.update.
claim never uses Storage.set except [game.save, store.set]

table status(phase: game.Phase, season: Int) -> Str {
  :resuming         | _ => "Finding your place…"
  :growing          | _ => "The antlers are growing…"
  :locked           | 1 => "Two stags are stuck, and would like some help. Slide and twist the pale antler until it comes free."
  :locked           | _ => "A year older and no wiser, they've done it again. The green tines are new."
  :parting or :free | _ => "Free! Both stags are much obliged."
  :full_grown       | _ => "These two may have reached full growth. No harder tangle was found in their antlers, though another search sometimes finds one."
}

view Page() {
  <main
    class="game dark sky-{game.season % 4}"
    on.keydown={steering.key_down(event)}
    on.keyup={steering.key_up(event)}
  >
    <Stage/>
    <aside tabindex="-1">
      <header>
        <h1>"Locked Antlers"</h1>
        <p class="season">{title(game.season)}</p>
      </header>
      if game.is_unsaved { <Unsaved/> }
      <p role="status">{status(game.phase, game.season)}</p>
      match game.phase {
        :growing => <Growing/>
        :locked => <Playing/>
        :free => if game.tangle is some(tangle) { <Solved tangle={tangle}/> }
        :resuming | :parting => {}
        :full_grown => <FullGrown/>
      }
      if game.tangle is some(tangle) {
        <Footer draft={tangle.draft}/>
      }
    </aside>
    <dialog.ConfirmDialog/>
  </main>
}
