import ../rules/helpers { measured_gap }

test "a new tine is rooted in its antler, and touches it nowhere else" (seed: u16) {
  var rng = random.new(seed)
  var antler = beam(edit rng, 1.0)
  for season in 1..=5 {
    tine = sprout(edit rng, antler, season, 2800.0) else panic("a young antler has room")
    root = Limb { base: tine.limbs[0].base, tip: tine.limbs[0].base }
    expect antler.limbs().any(limb => measured_gap(limb, root, 10) < -F64(root.base.radius))
    for limb in tine.limbs[2..] {
      expect antler.limbs().all(other => measured_gap(other, limb, 6) > 0.0)
    }

    for i in 1..tine.limbs.size { expect tine.limbs[i].base == tine.limbs[i - 1].tip }
    antler = antler.with_tine(tine)
  }

  expect antler.reach() <= 2800.0
}

test "there's no tine where there's no room" {
  var rng = random.new(1)
  antler = beam(edit rng, -1.0)
  expect sprout(edit rng, antler, 1, 100.0) is none
}
