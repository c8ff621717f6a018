// The panel while the antlers are locked.
import icons { Icon }
import ./seasons { NextSeason }
import ./stars { StarRow }
import ../back
import ../book
import ../game
import ../hint
import ../play/score { three_star_limit }
import ../steering

const button_twist = F64(4).to_radians()

pub view Playing() {
  <dl class="travel">
    <div><dt class="key-tip">"Travel"</dt><dd>"{game.travel} mm"</dd></div>
    <div><dt>"Par"</dt><dd>"{game.par} mm"</dd></div>
  </dl>
  if game.purpose == :repeat { <BestToBeat/> }
  <div class="controls">
    <button class="twist" on.click={steering.twist_by(-button_twist)}>
      <Icon name={icons.rotate_ccw}/>"Twist left"
    </button>
    <button class="twist" on.click={steering.twist_by(button_twist)}>
      <Icon name={icons.rotate_cw}/>"Twist right"
    </button>
    <button disabled={not game.can_go_back} on.click={back.press()}>
      <Icon name={icons.step_back}/>"Back"
    </button>
    <button on.click={hint.ask()}><Icon name={icons.lightbulb}/>"Hint"</button>
    <button disabled={not game.has_begun} on.click={start_over()}>
      <Icon name={icons.undo_2}/>"Start over"
    </button>
  </div>
  <NextSeason/>
  <dl class="how">
    <dt>"Slide"</dt>
    <dd>"Drag anywhere" <span class="keys">", or use the arrow keys"</span></dd>
    <dt>"Twist"</dt>
    <dd>
      "Drag the gold knob"
      <span class="keys">", scroll, or hold " <kbd>"Q"</kbd> " or " <kbd>"E"</kbd></span>
      <span class="fingers">", or turn two fingers"</span>
    </dd>
    <dt>"Back"</dt>
    <dd>"Takes back your last move" <span class="keys">", and so does " <kbd>"Z"</kbd></span></dd>
    <dt>"Stars"</dt>
    <dd class="offer">
      if game.is_hinted {
        "This try will earn one star, since you've had a hint"
      } else {
        "Three for no hint, and {three_star_limit(game.par)} mm or less of travel by the ringed tip"
      }
    </dd>
    <dt>"Stuck?"</dt>
    <dd>"Red rings show what's touching. Back off, and ease one tip over the other"</dd>
  </dl>
}

view BestToBeat() {
  live score = book.best_in(game.season)?.score

  if @score is some(score) {
    <p class="to-beat">"Your best is " <StarRow stars={score.stars}/> " in {score.travel} mm."</p>
  }
}

fn start_over() {
  steering.let_go()
  hint.hide()
  game.start_over()
}
