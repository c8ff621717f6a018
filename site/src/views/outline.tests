import ../rules/helpers { full_grown_draft, measured_gap, rod }

test "a limb is drawn as two edges and two round ends, at its own thickness" {
  expect outline([rod((100, 200), (500, 200))])
    == "M 100 170 L 500 170 A 30 30 0 0 1 530 200 A 30 30 0 0 1 500 230"
      + " L 100 230 A 30 30 0 0 1 70 200 A 30 30 0 0 1 100 170 Z"
}

// The radius falls by 3 in 5, so the edges touch the discs at (0.6, ±0.8) of their radii.
test "a tapering limb's edges touch both of its discs" {
  limb = Limb { base: Disc { x: 0, y: 0, radius: 80 }, tip: Disc { x: 100, y: 0, radius: 20 } }
  expect outline([limb]).starts_with("M 48 -64 L 112 -16 A 20 20 0 0 1 120 0 ")
}

// SVG applies the rotation first, and it's clockwise, which takes right to down.
test "an antler is drawn where the rules put it" {
  pose = Pose { x: 10, y: -20, turn: 9000 }
  expect placement(pose) == "translate(10 -20) rotate(90)"
  expect pose.place(rod((300, 0), (0, 500))) == rod((10, 280), (-490, -20))
}

// The ends of a path's lines and arcs, which are the last two numbers of each command.
fn corners(path: Str) -> List<Vector> {
  words = path.words().list()
  var found = List<Vector>()
  for i, word in words {
    if i > 0 and word is "L" | "A" | "Z" {
      (x, y) = (words[i - 2].to_float() else panic("x"), words[i - 1].to_float() else panic("y"))
      found.push(Vector { x, y })
    }
  }

  found
}

fn distance_outside(limb: Limb, point: Vector) -> F64 {
  dot = Disc.at(point, 0)
  measured_gap(limb, Limb { base: dot, tip: dot }, 60)
}

test "on real antlers, a limb's outline is on its edge, and its sheen is inside that" {
  pair = full_grown_draft().pair()
  for limb in pair.fixed + pair.loose {
    points = corners(outline([limb]))
    expect points.size == 7
    for point in points + [(points[0] + points[1]) / 2.0, (points[3] + points[4]) / 2.0] {
      expect distance_outside(limb, point).abs() < 1.5
    }

    expect corners(outline(sheen([limb]))).all(point => distance_outside(limb, point) < 1.5)
  }
}
