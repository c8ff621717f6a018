import ./limb { Limb }

// A chain of limbs from a root to a point, and the season in which it grew.
pub data Tine { season: Int, limbs: List<Limb> } where limbs.size > 0

// The first tine is the main beam, from which the others branch.
pub data Antler { tines: List<Tine> } where tines.size > 0

pub fn Antler.limbs(self) -> List<Limb> { @tines.flat_map(tine => tine.limbs) }

pub fn Antler.with_tine(self, tine: Tine) -> Antler { Antler { tines: @tines + [tine] } }

// Whether it has every tine of an earlier antler, unchanged, and at least one more.
pub fn Antler.has_grown_from(self, earlier: Antler) -> Bool {
  @tines.size > earlier.tines.size and @tines[..earlier.tines.size] == earlier.tines
}

// The radius of the circle round the antler's center that just holds it.
pub fn Antler.reach(self) -> F64 {
  var reach = 0.0
  for limb in @limbs() {
    for disc in [limb.base, limb.tip] {
      reach = max(reach, disc.center().length() + F64(disc.radius))
    }
  }

  reach
}
