const map = Patch { x: 0, y: 0, across: 150, down: 100 }

fn marker_at(x: Length, y: Length) -> Tag {
  Tag { wanted: Patch { x, y, across: 9, down: 9 }, dot: Patch { x, y, across: 2, down: 2 } }
}

test "markers that have room stay where they are" {
  tags = [marker_at(0, 0), marker_at(18, 0), marker_at(-141, 91)]
  expect set_apart(tags, map) == tags.map(tag => tag.wanted)
  expect set_apart([], map)?.size == 0
}

test "any clump of markers is spread out, and not far" (spots: List<(i8, i8)>) {
  tags = spots[..min(spots.size, 21)].map(((x, y)) => marker_at(x / 16, y / 16))
  places = set_apart(tags, map) else panic("there's plenty of room")
  for i, place in places {
    expect place.x.abs() < 70 and place.y.abs() < 70
    expect places[..i].all(other => max((other.x - place.x).abs(), (other.y - place.y).abs()) >= 18)
  }
}

// The map has room for 16 by 11 at the very most.
test "a clump in a corner finds room, unless the map is full" {
  expect set_apart(List.filled(60, marker_at(150, 100)), map)?.size == 60
  expect set_apart(List.filled(177, marker_at(150, 100)), map) is none
}
