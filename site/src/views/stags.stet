// The stags. They stand behind the antlers, and nothing collides with them.
import ./outline { coordinates }
import ../growing/sprouts { burr }
import ../rules/limb { Disc, Limb }
import ../rules/pose { Pose, at_rest }
import ../rules/vector { Vector }

// The head is drawn small and level, with its burr at the origin, and then put in place.
const head_scale = 10.5
const head_tilt = 42.0

const skull = "M -44 16 C -34 -6 -8 -14 14 -6 C 34 0 48 12 64 22 C 86 34 108 42 128 50"
  + " C 141 55 143 70 133 77 C 129 87 118 90 106 88 C 82 86 60 92 36 96 C 8 100 -24 92 -40 72"
  + " C -52 54 -52 32 -44 16 Z"

// A stag that draws right back tucks its chin in by this many degrees, and pulls its head this far
// along its antler's beam.
const most_tuck = 60.0
const most_pull = Vector { x: -680.0, y: -420.0 }

// The faces keep this far apart.
const face_gap = 50.0

// A head that faces right. Its antler is at `pose`, and it has drawn back by a share from 0 to 1.
data Head { pose: Pose, drawn_back: F64 }

fn Head.origin(self) -> Vector { @pose.locate(burr + most_pull * @drawn_back) }
fn Head.degrees(self) -> F64 { @pose.degrees() + head_tilt + most_tuck * @drawn_back }

fn Head.locate(self, x: F64, y: F64) -> Vector {
  @origin() + Vector { x, y }.turned(Vector.toward(@degrees().to_radians())) * head_scale
}

// A shape that holds all of the skull.
fn Head.bulk(self) -> Limb {
  Limb { base: Disc.at(@locate(2.0, 44.0), 610), tip: Disc.at(@locate(118.0, 68.0), 250) }
}

fn mirrored(limb: Limb) -> Limb {
  Limb { base: Disc { ..limb.base, x: -limb.base.x }, tip: Disc { ..limb.tip, x: -limb.tip.x } }
}

// Both stags draw back just as far as keeps their faces apart.
fn drawing_back(pose: Pose) -> F64 {
  for step in reverse 0..200 {
    drawn_back = F64(step) / 200.0
    (pale, dark) = (Head { pose, drawn_back }, Head { pose: at_rest, drawn_back })
    if pale.bulk().approach(mirrored(dark.bulk())).gap < face_gap { return F64(step + 1) / 200.0 }
  }

  0.0
}

// The bodies go first, so that neither covers the other's face.
pub view Stags(pose: Pose, is_happy: Bool) {
  live drawn_back = drawing_back(pose)
  live pale = Head { pose, drawn_back: @drawn_back }
  live dark = Head { pose: at_rest, drawn_back: @drawn_back }

  <g class="loose stag"><path class="body" d={body(@pale)}/></g>
  <g class="fixed stag" transform="scale(-1 1)"><path class="body" d={body(@dark)}/></g>
  <g class="loose stag"><Face head={@pale} is_happy={is_happy}/></g>
  <g class="fixed stag" transform="scale(-1 1)"><Face head={@dark} is_happy={is_happy}/></g>
}

view Face(head: Head, is_happy: Bool) {
  <g
    class="face"
    transform="translate({coordinates(head.origin())}) rotate({head.degrees().to_fixed(2)}) scale({head_scale})"
  >
    <g class="ear">
      <path class="coat" d="M -26 22 C -50 8 -92 18 -112 52 C -80 68 -42 62 -24 44 Z"/>
      <path class="pale" d="M -42 32 C -60 26 -84 34 -98 50 C -76 55 -54 50 -42 40 Z"/>
    </g>
    <path class="coat" d={skull}/>
    <path
      class="pale"
      d="M 133 77 C 129 87 118 90 106 88 C 82 86 60 92 36 96 C 60 80 96 66 112 56 C 116 68 122 75 133 77 Z"
    />
    <path class="nose" d="M 122 48 C 140 52 145 68 134 77 C 124 74 116 62 122 48 Z"/>
    if is_happy {
      <path class="line" d="M 28 38 Q 42 26 54 42 M 128 81 Q 106 84 94 72"/>
    } else {
      <ellipse class="white" cx="41" cy="37" rx="12.5" ry="10"/>
      <circle class="nose" cx="42" cy="33" r="6.5"/>
      <path class="line" d="M 20 31 Q 32 25 37 12 M 128 81 Q 112 77 100 81"/>
    }
  </g>
}

// The neck bends from the head to the shoulders, which follow the head part of the way.
fn body(head: Head) -> Text {
  nape = head.locate(-44.0, 30.0)
  throat = head.locate(40.0, 92.0)
  shift = (head.origin() - burr) * 0.7
  "M {coordinates(nape)} C {coordinates(head.locate(-90.0, 90.0))} {at(shift, -2700.0, 4000.0)} {at(shift, -3700.0, 4250.0)}"
    + " C {at(shift, -4800.0, 4500.0)} {at(shift, -6000.0, 4300.0)} {at(shift, -7000.0, 4500.0)}"
    + " C {at(shift, -8000.0, 4700.0)} {at(shift, -8200.0, 6000.0)} {at(shift, -8100.0, 8000.0)}"
    + " L {at(shift, -2300.0, 8000.0)} C {at(shift, -1500.0, 6000.0)} {coordinates(head.locate(60.0, 180.0))} {coordinates(throat)} Z"
}

fn at(shift: Vector, x: F64, y: F64) -> Text { coordinates(shift + Vector { x, y }) }
