// The hoop as something to aim in, by pulling back on the cloth.
import ./aim { from_pull }
import ./flight { Throw, preview }
import ./hoop { Hoop, board_spot }
import ./session { Pull, session }
import ./thread { Thread }
import ./geometry { Point }
import ./wraps { Verdict }

// The guide shows how a throw begins, and leaves the rest to the player's judgment.
const guide_spacing = 520.0
const guide_dots = 32

const clockwise_arrows = "M-1080 393A1150 1150 0 0 1 0 -1150m-240 -190l240 190l-200 240"
  + "M1080 -393A1150 1150 0 0 1 0 1150m240 190l-240 -190l200 -240"

pub view Slingshot(play: session) {
  is_about_to_show =
    play.is_showing and not play.game.is_moving() and play.verdict is not some(:matched)

  <Hoop
    thread={play.game.thread}
    class.finished={play.finished is not none}
    class.ready={play.can_throw}
    on.pointerdown={play.start_pull(event)}
    on.pointermove={play.move_pull(event)}
    on.pointerup={play.release_pull(event)}
    on.pointercancel={play.cancel_pull()}
  >
    if play.finished is none and play.verdict is some(verdict) {
      <Mark pegs={play.game.thread.strand.pegs} verdict={verdict}/>
    }
    if play.pull is some(pull) {
      <Band pull={pull}/>
      if from_pull(pull.to - pull.from) is not none {
        <Guide thread={play.game.thread} throw={play.aim}/>
      }
    } else if play.can_throw or is_about_to_show {
      <g class="resting"><Guide thread={play.game.thread} throw={play.aim}/></g>
    }
  </Hoop>
}

// Circles the peg that needs attention: with arrows to wrap it that way, or in red to unwind it.
view Mark(pegs: [Point], verdict: Verdict) {
  match verdict {
    :needs(wrap) => {
      flip = if wrap.direction == :clockwise { 1 } else { -1 }
      <g class="mark" transform="translate({pegs[wrap.peg].x} {pegs[wrap.peg].y}) scale({flip} 1)">
        <path d={clockwise_arrows}/>
      </g>
    }
    :stray(wrap) => <g class="mark">
      <circle cx={pegs[wrap.peg].x} cy={pegs[wrap.peg].y} r="1146"/>
    </g>
    :matched => {}
  }
}

view Band(pull: Pull) {
  (from, to) = (board_spot(pull.from), board_spot(pull.to))

  <g class="band">
    <circle cx={from.x} cy={from.y} r="460"/>
    <line x1={from.x} y1={from.y} x2={to.x} y2={to.y}/>
  </g>
}

view Guide(thread: Thread, throw: Throw) {
  <g class="guide">
    for i, dot in preview(thread, throw, guide_spacing, guide_dots) key i {
      <circle class="dot" cx={dot.x} cy={dot.y} r={105 - 2 * i}/>
    }
    <circle
      class="power"
      r="720"
      pathLength="100"
      stroke-dasharray="{throw.power} 100"
      transform="translate({thread.puck().x} {thread.puck().y}) rotate(-90)"
    />
  </g>
}
