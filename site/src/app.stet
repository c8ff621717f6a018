// A puzzle in which one antler is slid and twisted out of another.
import site
import ./game
import ./steering
import ./views/stage { Stage }

const config = site.Config { base: "./", wasm: ["site/src/growing/seasons"] }

view Page() {
  <main class="game dark" on.keydown={steering.key_down(event)} on.keyup={steering.key_up(event)}>
    <Stage/>
    <aside>
      <h1>"Locked Antlers"</h1>
      if game.tangle is some(tangle) { <p>"Season {tangle.draft.season}"</p> }
    </aside>
  </main>
}
