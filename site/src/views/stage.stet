import ./antlers { AntlerShape }
import ./outline { placement }
import ./scenery { Mist, Scenery }
import ./stags { Stag }
import ../game
import ../rules/pose { at_rest }

pub view Stage() {
  <svg class="stage" viewBox="-4600 -4400 9200 8800" role="img" aria-label="Two stags with locked antlers">
    <Scenery/>
    <g class="fixed stag" transform="scale(-1 1)"><Stag pose={at_rest} is_happy={false}/></g>
    <g class="loose stag"><Stag pose={at_rest} is_happy={false}/></g>
    <Mist/>
    if game.tangle is some(tangle) {
      <g class="fixed antler"><AntlerShape antler={tangle.draft.fixed} season={tangle.draft.season}/></g>
      <g class="loose antler" transform={placement(at_rest)}><AntlerShape antler={tangle.draft.loose} season={tangle.draft.season}/></g>
    }
  </svg>
}
