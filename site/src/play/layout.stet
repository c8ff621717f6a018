// Finds places on the map for its labels and markers.
import math { tau }
import ../rules/limb { Length, nearest_length }
import ../rules/vector { Vector }

// A rectangle of the field, by its center and how far it reaches to each side.
pub data Patch { x: Length, y: Length, across: Length, down: Length }

pub fn Patch.around(center: Vector, reach: Vector) -> Patch {
  Patch {
    x: nearest_length(center.x),
    y: nearest_length(center.y),
    across: nearest_length(reach.x.ceil()),
    down: nearest_length(reach.y.ceil()),
  }
}

pub fn Patch.center(self) -> Vector { Vector { x: F64(@x), y: F64(@y) } }

fn Patch.is_apart_from(self, other: Patch) -> Bool {
  (@x - other.x).abs() >= @across + other.across or (@y - other.y).abs() >= @down + other.down
}

fn Patch.is_within(self, other: Patch) -> Bool {
  (@x - other.x).abs() + @across <= other.across and (@y - other.y).abs() + @down <= other.down
}

// A label or a marker, where it would go on an empty map, and the dot that it's about.
pub data Tag { wanted: Patch, dot: Patch }

// A place for each tag, near to where it's wanted. It's none if one of them found no room.
pub fn set_apart(tags: [Tag], room: Patch) -> List<Patch>? {
  claim if result is some(places) {
    places.size == tags.size and every i, place in places {
      place.across == tags[i].wanted.across
        and place.down == tags[i].wanted.down
        and place.is_within(room)
        and (every before in 0..i { place.is_apart_from(places[before]) })
        // No dot is hidden, unless that's by its own tag, which then stands for it.
        and every j, tag in tags {
          place.is_apart_from(tag.dot) or (j == i and place == tag.wanted)
        }
    }
  }

  var places = List<Patch>()
  for i, tag in tags {
    other_dots = tags[..i].map(other => other.dot) + tags[i + 1..].map(other => other.dot)
    taken = places + other_dots
    places.push(
      if fits(tag.wanted, room, taken) {
        tag.wanted
      } else {
        try nearest_place(tag.wanted, room, taken + [tag.dot])
      }
    )
  }

  places
}

fn fits(patch: Patch, room: Patch, taken: [Patch]) -> Bool {
  patch.is_within(room) and taken.all(other => patch.is_apart_from(other))
}

// It looks round wider and wider circles, until they've left the room.
fn nearest_place(wanted: Patch, room: Patch, taken: [Patch]) -> Patch? {
  claim if result is some(place) {
    place.across == wanted.across and place.down == wanted.down and fits(place, room, taken)
  }

  stride = max(wanted.down / 2, 1)
  for circle in 1..=2 * (room.across + room.down) / stride {
    looks = 6 * circle
    for look in 0..looks {
      center = wanted.center() + Vector.toward(tau * F64(look) / F64(looks)) * F64(circle * stride)
      place = Patch { ..wanted, x: nearest_length(center.x), y: nearest_length(center.y) }
      if fits(place, room, taken) { return place }
    }
  }

  none
}
