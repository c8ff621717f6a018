// A row of small pictures of the antlers, one for each season so far.
import ./outline { outline }
import ../rules/antler { Antler }
import ../rules/tangle { Draft }

pub view GrowthRecord(draft: Draft) {
  <ol class="record" aria-label="The antlers in each season">
    for season in max(draft.season - 11, 1)..=draft.season {
      <li>
        <svg viewBox="-4300 -4200 8600 6900" role="img" aria-label="Season {season}">
          <path class="fixed bone" d={outline_in(draft.fixed, season)}/>
          <path class="loose bone" d={outline_in(draft.loose, season)}/>
        </svg>
      </li>
    }
  </ol>
}

fn outline_in(antler: Antler, season: Int) -> Text {
  outline(antler.tines_by(season).flat_map(tine => tine.limbs))
}
