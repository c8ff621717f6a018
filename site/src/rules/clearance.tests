import ./helpers { SmallLimb, measured_gap, rod }

const post = rod((0, -500), (0, 500))

test "a limb can't jump through another, though it's clear at both ends of the step" {
  (left, right) = (rod((-900, 0), (-300, 0)), rod((300, 0), (900, 0)))
  expect stays_clear(post, left, left, 4) and stays_clear(post, right, right, 4)
  expect not stays_clear(post, left, right, 4)
}

test "a limb can slide along another at just the gap that's asked for" {
  (top, bottom) = (rod((100, -400), (600, -400)), rod((100, 400), (600, 400)))
  expect stays_clear(post, top, bottom, 40)
  expect not stays_clear(post, top, bottom, 41)
}

test "two bare points are clear at exactly their distance" {
  (one, other) = (rod((20, 0), (20, 0), 0), rod((0, 0), (0, 0), 0))
  expect stays_clear(one, other, other, 20) and not stays_clear(one, other, other, 21)
}

test "crossed limbs aren't clear, though their ends are all far apart" {
  bar = rod((-500, 0), (500, 0))
  expect not stays_clear(post, bar, bar, 0)
}

test "limbs at rest are called clear just when they measure so" (one: SmallLimb, other: SmallLimb) {
  (fixed, loose) = (one.limb(), other.limb())
  gap = measured_gap(fixed, loose)

  // Measuring rounds, so a gap of exactly 20 can come out as a hair less.
  if gap < 20.0 - 1e-9 { expect not stays_clear(fixed, loose, loose, 20) }
  if gap > 30.0 {
    expect stays_clear(fixed, loose, loose, 20)
    expect fixed.approach(loose).gap.is_near(gap, 1.5)
  }
}

// Back retraces steps, and a reload checks them again.
test "a step is allowed backward just when it's allowed forward" (
  limbs: (SmallLimb, SmallLimb, SmallLimb),
) {
  (fixed, from, to) = (limbs.0.limb(), limbs.1.limb(), limbs.2.limb())
  expect stays_clear(fixed, from, to, 4) == stays_clear(fixed, to, from, 4)
}

test "a step that only an upright wall shows to be clear is allowed both ways" {
  (peg, near, far) = (rod((0, 0), (0, 0)), rod((100, 50), (100, 50)), rod((100, -900), (100, -900)))
  expect stays_clear(peg, near, far, 40) and stays_clear(peg, far, near, 40)
}
