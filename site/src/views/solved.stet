// The panel once the antlers are free.
import icons { Icon }
import extra/zoomable { Zoomable }
import widgets/dialog
import ./map { Sheet, TrailMap }
import ./seasons { NextSeason, PlayAgain }
import ./stars { StarRow }
import ../book
import ../game
import ../play/review { Review }
import ../play/score { Score }
import ../replay
import ../rules/route { degrees_twisted }
import ../rules/tangle { Tangle }
import ../visits

pub view Solved(tangle: Tangle) {
  var is_enlarged = false

  if game.score is some(score) {
    <Outcome score={score}/>
    if game.purpose != :look { <Verdict/> }
  }
  <Onward/>
  if replay.review is some(review) {
    <figure>
      <TrailMap tangle={tangle} review={review}/>
      <figcaption><MapKey/></figcaption>
      <button class="small enlarge" aria-label="Enlarge the map" on.click={@is_enlarged = true}>
        <Icon name={icons.maximize_2}/>"Enlarge"
      </button>
    </figure>
    <ReplayControls/>
    <Figures review={review}/>
    <DeadEndButtons count={review.dead_ends.size}/>
    if @is_enlarged {
      <LargeMap tangle={tangle} review={review} on.close={@is_enlarged = false}/>
    }
  } else {
    <p class="faint" aria-busy="true">"Drawing the map…"</p>
  }
}

view MapKey() {
  "The marked tip's path: " <span class="key-escape">"the way out"</span> " and "
  <span class="key-dead-end">"dead ends"</span> "."
}

view LargeMap(tangle: Tangle, review: Review, on.close) {
  var sheet = if Window.matches_media("(max-aspect-ratio: 1)") { Sheet.tall } else { Sheet.wide }

  <dialog.Dialog class="large-map" aria-label="The enlarged map" on.close={on.close()}>
    <div class="caption">
      <p class="faint"><MapKey/></p>
      <button on.click={on.close()}><Icon name={icons.x}/>"Close"</button>
    </div>
    <div class="viewer">
      <Zoomable label="The map" fills wheel_zooms>
        <TrailMap tangle={tangle} review={review} sheet={@sheet}/>
      </Zoomable>
    </div>
    <ReplayControls/>
    <DeadEndButtons count={review.dead_ends.size}/>
  </dialog.Dialog>
}

pub view Onward() {
  <div class="onward"><NextSeason/><PlayAgain/></div>
}

view Outcome(score: Score) {
  <dl class="travel outcome">
    <div><dt class="sr-only">"Stars"</dt><dd><StarRow stars={score.stars}/></dd></div>
    <div><dt>"Travel"</dt><dd>"{score.travel} mm"</dd></div>
    <div><dt>"Par"</dt><dd>"{game.par} mm"</dd></div>
  </dl>
}

view Verdict() {
  live best = if book.is_checked(game.season) { book.best_in(game.season) } else { none }

  // A repeat may match the best step for step, and is still the later of the two.
  live is_new_best = game.purpose != :repeat and @best?.puzzle.trail == game.puzzle?.trail

  <p class="verdict">
    if @is_new_best {
      <strong>"A new best!"</strong>
    } else if @best is some(best) {
      <span>
        "Your best is still " <StarRow stars={best.score.stars}/> " in {best.score.travel} mm."
      </span>
      <button class="small" aria-label="See your best" on.click={visits.show_best()}>"See"</button>
    }
  </p>
}

view ReplayControls() {
  live percent = (replay.progress * 100.0).round().to_int_clamped(0, 100)

  <div class="replay">
    <button on.click={replay.play()}><Icon name={icons.play}/>"Replay"</button>
    <input
      type="range"
      aria-label="Position in the replay"
      min="0"
      max="100"
      value={@percent}
      on.input={replay.scrub_to(F64(value) / 100.0)}
    />
  </div>
}

view Figures(review: Review) {
  live tries = if game.puzzle is some(puzzle) { puzzle.abandoned + [puzzle.trail] } else { [] }

  <dl class="figures">
    <div><dt>"Dead ends"</dt><dd>"{review.dead_ends.size}"</dd></div>
    <div><dt>"You twisted"</dt><dd>"{@tries.sum(route => degrees_twisted(route.poses))}°"</dd></div>
    <div><dt>"Replay twists"</dt><dd>"{degrees_twisted(review.escape.poses)}°"</dd></div>
  </dl>
}

view DeadEndButtons(count: Int) {
  if count == 0 { return }

  <div class="dead-ends" role="group" aria-label="Dead ends">
    <span class="faint">"Look again at"</span>
    for i in 0..count {
      <button
        class="small"
        aria-label="Dead end {i + 1}"
        aria-pressed={replay.inspected == i}
        on.click={replay.inspect(i)}
      >
        "{i + 1}"
      </button>
    }
  </div>
}
