import ./outline { outline, sheen }
import ../animation { ease, next_frame }
import ../rules/antler { Antler }
import ../rules/limb { Disc, Limb }

const growing_seconds = 1.6

// The tines that are new in `season` are picked out, and grow when the antler appears.
pub view AntlerShape(antler: Antler, season: Int) {
  var growth = if Window.matches_media("(prefers-reduced-motion: reduce)") { 1.0 } else { 0.0 }

  live tines = antler.older_and_newest(season)
  live older = @tines.0.flat_map(tine => tine.limbs)
  live growing = @tines.1.flat_map(tine => part_grown(tine.limbs, ease(@growth)))

  task grow {
    var last_frame: F64? = none
    while @growth < 1.0 {
      seconds = await next_frame(edit last_frame)
      @growth = min(@growth + seconds / growing_seconds, 1.0)
    }
  }

  <g class="new-tines">
    <path class="glow" d={outline(@growing)}/>
    <Bone limbs={@growing}/>
  </g>
  <g class="old-tines"><Bone limbs={@older}/></g>
}

view Bone(limbs: [Limb]) {
  <path class="bone" d={outline(limbs)}/>
  <path class="sheen" d={outline(sheen(limbs))}/>
}

// A tine that has grown this share of its length. It's always inside its full shape, so that it
// can't touch the other antler on the way.
fn part_grown(limbs: [Limb], share: F64) -> List<Limb> {
  if share >= 1.0 { return limbs }
  length = share * F64(limbs.size)
  List.filled_by(length.ceil().to_int_clamped(0, limbs.size), i => {
    end = min(length - F64(i), 1.0)
    Limb { base: young_disc(limbs[i], 0.0, share), tip: young_disc(limbs[i], end, share) }
  })
}

fn young_disc(limb: Limb, along: F64, share: F64) -> Disc {
  Disc.at(limb.center_at(along), (limb.radius_at(along) * share).to_int_clamped(0, 1000))
}
