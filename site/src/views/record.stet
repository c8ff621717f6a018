// The book: a small picture of the antlers in each season so far, with its stars.
import ./outline { outline }
import ./stars { StarRow }
import ../book
import ../rules/antler { Antler }
import ../rules/tangle { Draft }

pub view GrowthRecord(draft: Draft) {
  <section class="book" aria-label="The book of seasons">
    <p class="total">
      if book.total is some(total) {
        "{total.with_noun("star", "stars")} in all"
      } else {
        "Counting your stars…"
      }
    </p>
    <ol class="record">
      for i, stars in book.stars key i {
        <li>
          <Thumbnail draft={draft} season={i + 1}/>
          <span class="numeral">"{i + 1}"</span>
          if stars is some(count) { <StarRow stars={count}/> } else { <span class="star-row">"…"</span> }
        </li>
      }
    </ol>
  </section>
}

view Thumbnail(draft: Draft, season: Int) {
  <svg viewBox="-4300 -4200 8600 6900" aria-hidden="true">
    <path class="fixed bone" d={outline_in(draft.fixed, season)}/>
    <path class="loose bone" d={outline_in(draft.loose, season)}/>
  </svg>
}

fn outline_in(antler: Antler, season: Int) -> Text {
  outline(antler.tines_by(season).flat_map(tine => tine.limbs))
}
