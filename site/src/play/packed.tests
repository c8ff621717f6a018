import ../rules/helpers { box_draft, season_after, with_idle_tines }

test "any tries come back unchanged, in that season and in later ones" (
  trail: List<Pose>,
  abandoned: List<List<Pose>>,
  is_hinted: Bool,
) {
  second = season_after(box_draft())
  tries = Tries { draft: second, abandoned, trail, is_hinted }
  packed = json.decode<Packed>(json.encode(Packed.of(tries)))
  expect packed.tries(second) == tries and packed.tries(season_after(second)) == tries
}

test "tries don't come back on other antlers, or before their season" {
  packed = Packed.of(Tries { draft: season_after(box_draft()), abandoned: [], trail: [] })
  expect packed.tries(with_idle_tines(box_draft())) is none and packed.tries(box_draft()) is none
}

test "steps that are cut short, or that leave the field, aren't poses" {
  expect poses_along([1, 2, 3, 1, 1, 1])
    == [Pose { x: 1, y: 2, turn: 3 }, Pose { x: 2, y: 3, turn: 4 }]
  expect poses_along([1, 2, 3, 1]) is none and poses_along([200_000, 0, 0, 1, 0, 0]) is none
}
