// A puzzle in which one antler is slid and twisted out of another.
import site
import ./game
import ./steering
import ./views/playing { Playing }
import ./views/solved { Solved }
import ./views/stage { Stage }

const config = site.Config { base: "./", wasm: ["site/src/growing/seasons"] }

table status(phase: game.Phase) -> Str {
  :growing => "The antlers are growing…"
  :locked  => "Two stags are stuck, and would like some help. Slide and twist the pale antler until it comes free."
  :free    => "Free! Both stags are much obliged."
}

view Page() {
  <main class="game dark" on.keydown={steering.key_down(event)} on.keyup={steering.key_up(event)}>
    <Stage/>
    <aside tabindex="-1">
      <header>
        <h1>"Locked Antlers"</h1>
        if game.tangle is some(tangle) { <p class="season">"Season {tangle.draft.season}"</p> }
      </header>
      <p role="status">{status(game.phase)}</p>
      match (game.phase, game.tangle) {
        (:locked, _) => <Playing/>
        (:free, some(tangle)) => <Solved tangle={tangle}/>
        else => {}
      }
    </aside>
  </main>
}
