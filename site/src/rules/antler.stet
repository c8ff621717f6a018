import json { Json }
import ./limb { Disc, Limb }

// A chain of limbs from a root to a point, and the season in which it grew.
pub data Tine { season: Int, limbs: List<Limb> } where limbs.size > 0
pub Tine is Json

pub fn Tine.root(self) -> Disc { @limbs[0].base }
pub fn Tine.point(self) -> Disc { @limbs[@limbs.size - 1].tip }

// The first tine is the main beam, from which the others branch.
pub data Antler { tines: List<Tine> } where tines.size > 0
pub Antler is Json

pub fn Antler.limbs(self) -> List<Limb> {
  // No tine is left out, so every one of them is solid.
  claim every tine in @tines {
    every limb in tine.limbs { result.has(limb) }
  }

  @tines.flat_map(tine => tine.limbs)
}

// The older tines, and those that are new in this season. In the first, none counts as new.
pub fn Antler.older_and_newest(self, season: Int) -> (List<Tine>, List<Tine>) {
  // Every tine is solid, so none may be left out of the picture.
  claim is_permutation(result.0 + result.1, @tines)
  claim every tine in result.0 { season <= 1 or tine.season != season }
  claim every tine in result.1 { season > 1 and tine.season == season }

  var older = List<Tine>(), newest = List<Tine>()
  for tine in @tines {
    if season > 1 and tine.season == season { newest.push(tine) } else { older.push(tine) }
  }

  (older, newest)
}

// Tines never change once they've grown, so the earlier antlers are all still there in the latest.
pub fn Antler.tines_by(self, season: Int) -> List<Tine> {
  claim every tine in @tines { result.has(tine) == (tine.season <= season) }
  claim every tine in result { @tines.has(tine) }

  @tines.filter(tine => tine.season <= season)
}

// Whether it has every tine of an earlier antler, unchanged, and at least one more.
pub fn Antler.has_grown_from(self, earlier: Antler) -> Bool {
  @tines.size > earlier.tines.size and @tines[..earlier.tines.size] == earlier.tines
}
