// A map of where the loose antler has been, drawn by following one of its points.
import ./outline { coordinates, outline }
import ../play/frame { Frame }
import ../play/review { Review }
import ../replay
import ../rules/pose { Pose }
import ../rules/tangle { Tangle }
import ../rules/vector { Vector }

// The map follows the same point in every season, which is the one that first reached deepest into
// the other antler.
pub fn traced_point(tangle: Tangle) -> Vector {
  points = tangle.draft.loose.tines.filter(tine => tine.season <= 1).map(tine => tine.point())
  (points.max_by(point => point.x) else tangle.draft.loose.tines[0].point()).center()
}

pub fn trace(poses: [Pose], point: Vector) -> Text {
  poses.map(pose => coordinates(pose.locate(point))).join(" ")
}

fn frame_for(review: Review, point: Vector) -> Frame {
  frame = Frame.around(review.visited.flat_map(poses => poses.map(pose => pose.locate(point))))
  frame.padded(max(frame.size().x, frame.size().y) * 0.09 + 60.0)
}

pub view TrailMap(tangle: Tangle, review: Review) {
  live point = traced_point(tangle)
  live frame = frame_for(review, @point)

  // Markers are drawn in units that come to about a pixel, whatever the map's scale.
  live scale = max(@frame.size().x / 300.0, @frame.size().y / 200.0).to_fixed(2)

  <svg
    class="map"
    viewBox={@frame.view_box()}
    role="img"
    aria-label="A map of the positions visited"
  >
    <path class="land" d={outline(tangle.escape.pair.fixed)}/>
    for i, poses in review.visited key i {
      <polyline class="visited" points={trace(poses, @point)}/>
    }
    for i, dead_end in review.dead_ends key i {
      <polyline class="dead-end" points={trace(dead_end.path, @point)}/>
    }
    <polyline class="escape" points={trace(review.escape.poses, @point)}/>
    for (label, pose) in [("Locked", review.escape.start()), ("Free", review.escape.end())]
        key label {
      <g class="landmark" transform="translate({coordinates(pose.locate(@point))}) scale({@scale})">
        <circle r="3.5"/>
        <text y="16">{label}</text>
      </g>
    }
    for i, dead_end in review.dead_ends key i {
      <g
        class="marker"
        role="presentation"
        class.chosen={replay.inspected == i}
        transform="translate({coordinates(dead_end.furthest.locate(@point))}) scale({@scale})"
        on.click={replay.inspect(i)}
      >
        <circle r="7.5"/>
        <text y="3.4">"{i + 1}"</text>
      </g>
    }
    <circle
      class="here"
      r="4.5"
      transform="translate({coordinates(replay.pose.locate(@point))}) scale({@scale})"
    />
  </svg>
}
