import ../rules/limb { Limb }
import ../rules/pair { extent }
import ../rules/vector { Vector }

// A rectangle of the field, by its top left and bottom right corners.
pub data Frame { from: Vector, to: Vector }

pub fn Frame.around(points: [Vector]) -> Frame {
  var frame = Frame { from: points[0], to: points[0] }
  for point in points { frame = frame.joined(Frame { from: point, to: point }) }
  frame
}

pub fn Frame.around_limbs(limbs: [Limb]) -> Frame {
  (right, down) = (Vector { x: 1.0 }, Vector { y: 1.0 })
  Frame {
    from: Vector { x: -extent(limbs, -right), y: -extent(limbs, -down) },
    to: Vector { x: extent(limbs, right), y: extent(limbs, down) },
  }
}

pub fn Frame.joined(self, other: Frame) -> Frame {
  Frame {
    from: Vector { x: min(@from.x, other.from.x), y: min(@from.y, other.from.y) },
    to: Vector { x: max(@to.x, other.to.x), y: max(@to.y, other.to.y) },
  }
}

pub fn Frame.padded(self, margin: F64) -> Frame { Frame { from: @from - margin, to: @to + margin } }
pub fn Frame.size(self) -> Vector { @to - @from }

pub fn Frame.toward(self, other: Frame, share: F64) -> Frame {
  Frame { from: @from + (other.from - @from) * share, to: @to + (other.to - @to) * share }
}

pub fn Frame.is_near(self, other: Frame) -> Bool {
  (@from - other.from).length() + (@to - other.to).length() < 4.0
}

pub fn Frame.view_box(self) -> Text {
  [@from.x, @from.y, @size().x, @size().y].map(length => length.to_fixed(1)).join(" ")
}

// The place under a pixel of a picture that shows all of the frame, centered, as an <svg> does.
pub fn Frame.place_under(self, pixel: Vector, picture: Vector) -> Vector {
  scale = max(@size().x / picture.x, @size().y / picture.y)
  (@from + @to) / 2.0 + (pixel - picture / 2.0) * scale
}

test "a wide picture shows more on each side of the frame" {
  frame = Frame { from: Vector { x: 100.0, y: 0.0 }, to: Vector { x: 500.0, y: 400.0 } }
  picture = Vector { x: 200.0, y: 100.0 }
  expect frame.place_under(Vector { x: 50.0, y: 0.0 }, picture) == frame.from
  expect frame.place_under(Vector { x: 200.0, y: 100.0 }, picture) == Vector { x: 700.0, y: 400.0 }
}
