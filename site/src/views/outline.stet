// SVG paths for antlers.
import ../rules/limb { Disc, Limb }
import ../rules/pose { Pose }
import ../rules/vector { Vector }

pub fn placement(pose: Pose) -> Text { "translate({pose.x} {pose.y}) rotate({pose.degrees()})" }

pub fn coordinates(point: Vector) -> Text { "{point.x.round()} {point.y.round()}" }

// The shape that these limbs cover, which is the same one that collides.
pub fn outline(limbs: [Limb]) -> Text { limbs.map(limb_outline).join(" ") }

// Two straight edges, and an arc round each end. Every limb is traced in the same direction, so
// overlapping ones fill as one shape.
fn limb_outline(limb: Limb) -> Text {
  (base, tip) = (limb.base, limb.tip)
  lean = (F64(base.radius - tip.radius) / max(limb.axis().length(), 1.0)).clamp(-0.99, 0.99)
  left = Vector.toward(limb.axis().angle() - lean.acos())
  right = Vector.toward(limb.axis().angle() + lean.acos())
  forward = Vector.toward(limb.axis().angle())
  "M {edge(base, left)} L {edge(tip, left)} {arc(tip, forward)} {arc(tip, right)}"
    + " L {edge(base, right)} {arc(base, -forward)} {arc(base, left)} Z"
}

fn edge(disc: Disc, direction: Vector) -> Text {
  coordinates(disc.center() + direction * F64(disc.radius))
}

fn arc(disc: Disc, direction: Vector) -> Text {
  "A {disc.radius} {disc.radius} 0 0 1 {edge(disc, direction)}"
}

// A thinner copy along the upper side, which makes the limbs look round.
pub fn sheen(limbs: [Limb]) -> List<Limb> {
  limbs.map(limb => Limb { base: shining_part(limb.base), tip: shining_part(limb.tip) })
}

fn shining_part(disc: Disc) -> Disc {
  Disc.at(disc.center() + Vector { x: -0.12, y: -0.28 } * F64(disc.radius), disc.radius * 6 / 10)
}
