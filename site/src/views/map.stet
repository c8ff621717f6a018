// A map of where the loose antler has been, drawn by following one of its points.
import ./outline { coordinates, outline, placement }
import ../play/frame { Frame }
import ../play/layout { Patch, Tag, set_apart }
import ../play/review { Review }
import ../replay
import ../rules/pose { Pose }
import ../rules/tangle { Tangle }
import ../rules/vector { Vector }

pub fn trace(poses: [Pose], point: Vector) -> Text {
  poses.map(pose => coordinates(pose.locate(point))).join(" ")
}

// A map is about `width` by `height` in the units of its marks. An escape is wider than it's tall,
// so on an upright screen the enlarged map is turned on end.
pub table Sheet | width: F64 | height: F64 | degrees: F64 {
  small         | 300.0      | 200.0       | 0.0
  wide          | 800.0      | 420.0       | 0.0
  tall          | 290.0      | 460.0       | 90.0
}

fn Sheet.spot(self, pose: Pose, point: Vector) -> Vector {
  pose.locate(point).turned(Vector.toward(@degrees.to_radians()))
}

fn frame_for(review: Review, point: Vector, sheet: Sheet) -> Frame {
  frame = Frame.around(review.visited.flat_map(poses => poses.map(pose => sheet.spot(pose, point))))
  frame.padded(max(frame.size().x, frame.size().y) * 0.09 + 60.0)
}

// The marks reach this far from their centers.
const label_reach = Vector { x: 24.0, y: 9.0 }
const marker_reach = Vector { x: 9.0, y: 9.0 }
const landmark_reach = Vector { x: 4.0, y: 4.0 }
const pin_reach = Vector { x: 2.5, y: 2.5 }

// A label or a marker that's drawn at `place`, and is about `spot`.
data Mark { spot: Vector, place: Vector, is_moved: Bool }

// Marks are drawn in units of `scale`, which come to about a pixel, whatever the map's own scale.
data Marks { shown: Frame, scale: F64, labels: List<Mark>, markers: List<Mark> }

// If there are more markers than fit, everything is drawn smaller until they do.
fn marks_for(ends: [Vector], dead_ends: [Vector], frame: Frame, sheet: Sheet = :small) -> Marks {
  var scale = max(frame.size().x / sheet.width, frame.size().y / sheet.height)
  middle = (frame.from + frame.to) / 2.0
  reach = Vector { x: sheet.width, y: sheet.height } * scale / 2.0
  (shown, room) = (Frame { from: middle - reach, to: middle + reach }, Patch.around(middle, reach))
  loop {
    below = Vector { y: 13.5 * scale }
    tags = ends.map(spot => Tag {
      wanted: Patch.around(spot + below, label_reach * scale),
      dot: Patch.around(spot, landmark_reach * scale),
    })
      + dead_ends.map(spot => Tag {
        wanted: Patch.around(spot, marker_reach * scale),
        dot: Patch.around(spot, pin_reach * scale),
      })

    if set_apart(tags, room) is some(places) {
      marks = List.filled_by(tags.size, i => Mark {
        spot: tags[i].dot.center(),
        place: places[i].center(),
        is_moved: places[i] != tags[i].wanted,
      })

      return Marks { shown, scale, labels: marks[..ends.size], markers: marks[ends.size..] }
    }

    scale *= 0.8
  }
}

pub view TrailMap(tangle: Tangle, review: Review, sheet: Sheet = :small) {
  live point = tangle.marked_tip().center()
  live marks = marks_for(
    [review.escape.start(), review.escape.end()].map(pose => sheet.spot(pose, @point)),
    review.dead_ends.map(dead_end => sheet.spot(dead_end.furthest, @point)),
    frame_for(review, @point, sheet),
    sheet: sheet,
  )

  fn at(place: Vector) -> Text {
    "translate({coordinates(place)}) scale({@marks.scale.to_fixed(2)})"
  }

  <svg
    class="map"
    viewBox={@marks.shown.view_box()}
    role="img"
    aria-label="A map of the positions visited"
  >
    <g transform="rotate({sheet.degrees})">
      <path class="land" d={outline(tangle.escape.pair.fixed)}/>
      // An enlarged map covers the stage, so it shows the loose antler itself.
      if sheet != :small {
        <path
          class="mover"
          transform={placement(replay.pose)}
          d={outline(tangle.escape.pair.loose)}
        />
      }
      for i, poses in review.visited key i {
        <polyline class="visited" points={trace(poses, @point)}/>
      }
      for i, dead_end in review.dead_ends key i {
        <polyline class="dead-end" points={trace(dead_end.path, @point)}/>
      }
      <polyline class="escape" points={trace(review.escape.poses, @point)}/>
    </g>
    for i, mark in @marks.markers key i {
      <g class="pin" class.chosen={replay.inspected == i}>
        <polyline class="leader" points={leader(mark)}/>
        <circle r="2" transform={at(mark.spot)}/>
      </g>
    }
    for i, mark in @marks.labels key i {
      if mark.is_moved { <polyline class="leader to-label" points={leader(mark)}/> }
      <circle class="landmark" r="3.5" transform={at(mark.spot)}/>
    }
    <circle class="here" r="4.5" transform={at(sheet.spot(replay.pose, @point))}/>
    for i, label in ["Locked", "Free"] key i {
      <g class="landmark" transform={at(@marks.labels[i].place)}><text y="3.4">{label}</text></g>
    }
    for i, mark in @marks.markers key i {
      <g
        class="marker"
        role="presentation"
        class.chosen={replay.inspected == i}
        class.long={i + 1 >= 100}
        transform={at(mark.place)}
        on.click={replay.inspect(i)}
      >
        <circle r="7.5"/>
        <text y="3.4">"{i + 1}"</text>
      </g>
    }
  </svg>
}

fn leader(mark: Mark) -> Text { "{coordinates(mark.spot)} {coordinates(mark.place)}" }
