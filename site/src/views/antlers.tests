import ../rules/helpers { full_grown_draft }

// It allows one unit for rounding the disc's center.
fn is_inside(disc: Disc, limb: Limb) -> Bool {
  List.filled_by(1001, i => F64(i) / 1000.0).any(share => {
    (disc.center() - limb.center_at(share)).length() + F64(disc.radius)
      <= limb.radius_at(share) + 1.0
  })
}

test "a tine that's still growing is inside its full shape" {
  share = each(0.0, 0.1, 0.5, 0.99, 1.0)
  for tine in full_grown_draft().loose.tines {
    young = part_grown(tine.limbs, share)
    expect young.is_empty() == (share == 0.0) and (young == tine.limbs) == (share == 1.0)
    for i, limb in young {
      expect is_inside(limb.base, tine.limbs[i]) and is_inside(limb.tip, tine.limbs[i])
    }
  }
}
