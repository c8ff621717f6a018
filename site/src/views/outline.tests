import ../rules/helpers { rod }

test "a limb is drawn as two edges and two round ends, at its own thickness" {
  expect outline([rod((100, 200), (500, 200))])
    == "M 100 170 L 500 170 A 30 30 0 0 1 530 200 A 30 30 0 0 1 500 230"
      + " L 100 230 A 30 30 0 0 1 70 200 A 30 30 0 0 1 100 170 Z"
}

// The radius falls by 3 in 5, so the edges touch the discs at (0.6, ±0.8) of their radii.
test "a tapering limb's edges touch both of its discs" {
  limb = Limb { base: Disc { x: 0, y: 0, radius: 80 }, tip: Disc { x: 100, y: 0, radius: 20 } }
  expect outline([limb]).starts_with("M 48 -64 L 112 -16 A 20 20 0 0 1 120 0 ")
}

// SVG applies the rotation first, and it's clockwise, which takes right to down.
test "an antler is drawn where the rules put it" {
  pose = Pose { x: 10, y: -20, turn: 9000 }
  expect placement(pose) == "translate(10 -20) rotate(90)"
  expect pose.place(rod((300, 0), (0, 500))) == rod((10, 280), (-490, -20))
}
