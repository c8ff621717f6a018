// Finds places on the map for its labels and markers.

// A rectangle of the field, by its center and how far it reaches to each side.
pub data Patch { x: Int, y: Int, across: Size, down: Size }

fn Patch.is_apart_from(self, other: Patch) -> Bool {
  (@x - other.x).abs() >= @across + other.across or (@y - other.y).abs() >= @down + other.down
}

fn Patch.is_within(self, other: Patch) -> Bool {
  (@x - other.x).abs() + @across <= other.across and (@y - other.y).abs() + @down <= other.down
}

// A label or a marker, where it would go on an empty map, and the dot that it's about.
pub data Tag { wanted: Patch, dot: Patch }

// A place for each tag, near to where it's wanted. It's none if one of them found no room.
pub fn set_apart(tags: [Tag], room: Patch) -> List<Patch>? {
  claim if result is some(places) {
    places.size == tags.size and every i, place in places {
      place.across == tags[i].wanted.across
        and place.down == tags[i].wanted.down
        and place.is_within(room)
        and (every before in 0..i { place.is_apart_from(places[before]) })
        // No dot is hidden, unless that's by its own tag, which then stands for it.
        and every j, tag in tags {
          place.is_apart_from(tag.dot) or (j == i and place == tag.wanted)
        }
    }
  }

  tags.map(tag => tag.wanted)
}
