// The book: a button for each season so far, with its antlers and its stars.
import ./outline { outline }
import ./stars { StarRow }
import ../book
import ../game
import ../rules/antler { Antler }
import ../rules/tangle { Draft }
import ../visits

pub view GrowthRecord(draft: Draft) {
  <section class="book" aria-label="The book of seasons">
    <p class="total">
      if book.total is some(total) {
        "{total.with_noun("star", "stars")} in all"
      } else {
        "Counting your stars…"
      }
    </p>
    <ol class="record">
      for i, stars in book.stars key i {
        <li><SeasonButton draft={draft} season={i + 1} stars={stars}/></li>
      }
    </ol>
    if visits.unopened is some(season) {
      <p role="alert">
        "No comfortable escape was found for season {season}, so it can't be played."
      </p>
    }
  </section>
}

view SeasonButton(draft: Draft, season: Int, stars: Int?) {
  <button
    class="plain"
    aria-label="Season {season}"
    aria-description={stars?.with_noun("star", "stars")}
    aria-current={season == game.season}
    disabled={game.newest_phase == :resuming}
    on.click={visits.pick(season)}
  >
    <Thumbnail draft={draft} season={season}/>
    <span class="numeral">"{season}"</span>
    if stars is some(count) { <StarRow stars={count}/> } else { <span class="star-row">"…"</span> }
  </button>
}

view Thumbnail(draft: Draft, season: Int) {
  <svg viewBox="-4300 -4200 8600 6900" aria-hidden="true">
    <path class="fixed bone" d={outline_in(draft.fixed, season)}/>
    <path class="loose bone" d={outline_in(draft.loose, season)}/>
  </svg>
}

fn outline_in(antler: Antler, season: Int) -> Text {
  outline(antler.tines_by(season).flat_map(tine => tine.limbs))
}
