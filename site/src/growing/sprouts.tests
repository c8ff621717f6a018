import ../rules/helpers { measured_gap, with_tine }

fn expect_well_formed(antler: Antler, tine: Tine) {
  root = Limb { base: tine.root(), tip: tine.root() }
  expect antler.limbs().any(limb => measured_gap(limb, root, 20) < -F64(root.base.radius))
  point = Limb { base: tine.point(), tip: tine.point() }
  expect antler.limbs().all(limb => measured_gap(limb, point, 6) > 100.0)
  for i in 1..tine.limbs.size { expect tine.limbs[i].base == tine.limbs[i - 1].tip }
}

test "a new tine is rooted in its antler, and its point stands clear of it" (seed: u16) {
  var rng = random.new(seed)
  var loose = beam(edit rng, :left), fixed = beam(edit rng, :right)
  long_tine = prong(edit rng, loose, :left, 1, 1)
  expect_well_formed(loose, long_tine)
  loose = with_tine(loose, long_tine)
  fixed = with_tine(fixed, prong(edit rng, fixed, :right, 2, 1))

  var grown = 0
  for _ in 0..40 {
    if crown_tine(edit rng, loose, 2) is some(tine) {
      expect_well_formed(loose, tine)
      grown += 1
    }

    if barbs(edit rng, loose, fixed, Pose { x: 0, y: 0, turn: 0 }, 2) is some((one, other)) {
      expect_well_formed(loose, one)
      expect_well_formed(fixed, other)
      grown += 1
    }
  }

  expect grown > 0
}
