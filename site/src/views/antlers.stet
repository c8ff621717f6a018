import ./outline { outline, sheen }
import ../rules/antler { Antler }

// The tines that grew in `season` are picked out, unless that's the first.
pub view AntlerShape(antler: Antler, season: Int) {
  live older =
    antler.tines.filter(tine => season == 1 or tine.season < season).flat_map(tine => tine.limbs)
  live newest = antler.tines.filter(tine => season > 1 and tine.season == season)

  for i, tine in @newest key i {
    <g class="new-tine">
      <path class="bone" d={outline(tine.limbs)}/>
      <path class="sheen" d={outline(sheen(tine.limbs))}/>
    </g>
  }
  <g class="old-tines">
    <path class="bone" d={outline(@older)}/>
    <path class="sheen" d={outline(sheen(@older))}/>
  </g>
}
