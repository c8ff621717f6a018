import ./antlers { AntlerShape }
import ./map { trace }
import ./outline { coordinates, outline, placement }
import ./scenery { Mist, Scenery }
import ./stags { Stags }
import ../camera { knob }
import ../game
import ../hint
import ../play/push { contacts }
import ../replay
import ../rules/route { Route }
import ../rules/tangle { Tangle }
import ../rules/vector { Vector }
import ../steering

const knob_reach = 560.0

fn place_of(event: PointerEvent) -> Vector {
  camera.frame.place_under(
    Vector { x: event.x, y: event.y },
    Vector { x: event.width, y: event.height },
  )
}

fn press(event: PointerEvent) {
  if event.button != 0 { return }
  place = place_of(event)
  steering.press(event.id, place, (place - game.pose.locate(knob)).length() < knob_reach)
}

fn turn_wheel(event: PointerEvent) {
  // With Ctrl, it's the browser's zoom.
  if game.phase != :locked or event.ctrl { return }
  event.prevent_default()
  steering.twist_by(event.dy * -0.0005)
}

pub view Stage() {
  live is_free = game.phase != :locked and game.puzzle?.is_free() == true
  live is_happy = @is_free and replay.inspected is none and replay.progress > 0.9

  <svg
    class="stage"
    class.playing={game.phase == :locked}
    class.held={steering.hand.is_holding()}
    viewBox={camera.frame.view_box()}
    role="img"
    aria-label={
      if @is_free { "Two stags whose antlers are free" } else { "Two stags with locked antlers" }
    }
    on.pointerdown={press(event)}
    on.pointermove={steering.move(event.id, place_of(event))}
    on.pointerup={steering.lift(event.id)}
    on.pointercancel={steering.lift(event.id)}
    on.wheel={turn_wheel(event)}
  >
    <Scenery/>
    <Stags pose={replay.pose} is_happy={@is_happy}/>
    <Mist/>
    if game.tangle is some(tangle) {
      if hint.ghost is some(pose) {
        <g class="ghost-antler" transform={placement(pose)}>
          <path d={outline(tangle.escape.pair.loose)}/>
        </g>
      }
      <g key={game.offers} class="fixed antler">
        <AntlerShape antler={tangle.draft.fixed} season={tangle.draft.season}/>
      </g>
      <g key={game.offers} class="loose antler" transform={placement(replay.pose)}>
        <AntlerShape antler={tangle.draft.loose} season={tangle.draft.season}/>
        if game.phase == :locked { <Knob/> }
      </g>
      if game.phase == :locked or replay.inspected is not none { <Contacts tangle={tangle}/> }
      <MarkedTip point={tangle.marked_tip().center()}/>
    }
  </svg>
}

view Knob() {
  <g class="knob" transform="translate({coordinates(knob)}) rotate(-6)">
    <path class="track" d="M -1000 86 A 5900 5900 0 0 1 1000 86"/>
    <path class="arrow" d="M -880 -70 L -1040 92 L -830 200 M 880 -70 L 1040 92 L 830 200"/>
    <circle r="330"/>
    <text y="62">"twist"</text>
  </g>
}

view Contacts(tangle: Tangle) {
  for i, place in contacts(tangle.escape.pair, replay.pose) key i {
    <circle class="contact" cx={place.x.round()} cy={place.y.round()} r="85"/>
  }
}

// Marks the tip that travel and the map follow, and afterward its way out.
view MarkedTip(point: Vector) {
  if replay.review is some(review) {
    <polyline class="trace" points={trace(review.escape.poses, point)}/>
  }
  <circle class="tip" r="130" transform="translate({coordinates(replay.pose.locate(point))})"/>
}
