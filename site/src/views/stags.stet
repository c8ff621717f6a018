// The stags. They stand behind the antlers, and nothing collides with them.
import ./outline { coordinates, placement }
import ../growing/sprouts { burr }
import ../rules/pose { Pose }
import ../rules/vector { Vector }

// The head is drawn small and level, with its burr at the origin, and then put in place.
const head_scale = 10.5
const head_tilt = 42.0

const skull = "M -44 16 C -34 -6 -8 -14 14 -6 C 34 0 48 12 64 22 C 86 34 108 42 128 50"
  + " C 141 55 143 70 133 77 C 129 87 118 90 106 88 C 82 86 60 92 36 96 C 8 100 -24 92 -40 72"
  + " C -52 54 -52 32 -44 16 Z"

// A stag that faces right, and whose head is at this pose.
pub view Stag(pose: Pose, is_happy: Bool) {
  <path class="body" d={body(pose)}/>
  <g transform="{placement(pose)} translate({coordinates(burr)}) rotate({head_tilt}) scale({head_scale})">
    <g class="ear">
      <path class="coat" d="M -26 22 C -50 8 -92 18 -112 52 C -80 68 -42 62 -24 44 Z"/>
      <path class="pale" d="M -42 32 C -60 26 -84 34 -98 50 C -76 55 -54 50 -42 40 Z"/>
    </g>
    <path class="coat" d={skull}/>
    <path
      class="pale"
      d="M 133 77 C 129 87 118 90 106 88 C 82 86 60 92 36 96 C 60 80 96 66 112 56 C 116 68 122 75 133 77 Z"
    />
    <path class="nose" d="M 122 48 C 140 52 145 68 134 77 C 124 74 116 62 122 48 Z"/>
    if is_happy {
      <path class="line" d="M 28 38 Q 42 26 54 42 M 128 81 Q 106 84 94 72"/>
    } else {
      <ellipse class="white" cx="41" cy="37" rx="12.5" ry="10"/>
      <circle class="nose" cx="42" cy="33" r="6.5"/>
      <path class="line" d="M 20 31 Q 32 25 37 12 M 128 81 Q 112 77 100 81"/>
    }
  </g>
}

// The neck bends from the head to the shoulders, which follow the head part of the way.
fn body(pose: Pose) -> Text {
  nape = on_head(pose, -44.0, 30.0)
  throat = on_head(pose, 40.0, 92.0)
  shift = (pose.locate(burr) - burr) * 0.7
  "M {coordinates(nape)} C {coordinates(on_head(pose, -90.0, 90.0))} {at(shift, -2700.0, 4000.0)} {at(shift, -3700.0, 4250.0)}"
    + " C {at(shift, -4800.0, 4500.0)} {at(shift, -6000.0, 4300.0)} {at(shift, -7000.0, 4500.0)}"
    + " C {at(shift, -8000.0, 4700.0)} {at(shift, -8200.0, 6000.0)} {at(shift, -8100.0, 8000.0)}"
    + " L {at(shift, -2300.0, 8000.0)} C {at(shift, -1500.0, 6000.0)} {coordinates(on_head(pose, 60.0, 180.0))} {coordinates(throat)} Z"
}

fn at(shift: Vector, x: F64, y: F64) -> Text { coordinates(shift + Vector { x, y }) }

fn on_head(pose: Pose, x: F64, y: F64) -> Vector {
  pose.locate(burr + Vector { x, y }.turned(Vector.toward(head_tilt.to_radians())) * head_scale)
}
