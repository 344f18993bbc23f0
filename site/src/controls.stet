// The panel for aiming exactly, and for taking throws back.
import icons { Icon }
import ./flight { Throw }
import ./keys { keep_arrows, keep_space }
import ./puzzle { Puzzle }
import ./session { session }
import ./unpicking { start_over }

pub view Controls(puzzle: Puzzle, play: session) {
  <div class="aiming">
    <label>
      <span>"Direction" <b aria-hidden="true">"{play.aim.bearing}°"</b></span>
      <input
        type="range"
        on.keydown={keep_arrows(event)}
        disabled={play.is_showing}
        min="0"
        max="359"
        aria-label="Direction"
        value={play.aim.bearing}
        on.input={play.set_aim(Throw { ..play.aim, bearing: value })}
      />
    </label>
    <label>
      <span>"Power" <b aria-hidden="true">"{play.aim.power}%"</b></span>
      <input
        type="range"
        on.keydown={keep_arrows(event)}
        disabled={play.is_showing}
        min="1"
        max="100"
        aria-label="Power"
        value={play.aim.power}
        on.input={play.set_aim(Throw { ..play.aim, power: value })}
      />
    </label>
    // A button that's really disabled would lose the keyboard's focus at every throw.
    <button class="primary" aria-disabled={not play.can_throw} on.click={play.launch()}>
      "Throw"
    </button>
  </div>
  <div class="actions" on.keydown={keep_space(event)}>
    <button disabled={not play.can_undo} on.click={play.undo()}>
      <Icon name={icons.undo_2}/>"Undo"
    </button>
    <button disabled={not play.can_undo} on.click={await start_over(play)}>
      <Icon name={icons.refresh_ccw}/>"Start over"
    </button>
    <button disabled={not play.can_tie_off} on.click={play.tie_off()}>
      <Icon name={icons.scissors}/>"Tie off"
    </button>
    if not puzzle.solution.is_empty() {
      <button
        disabled={not play.can_throw and not play.is_showing}
        on.click={if play.is_showing { play.settle() } else { play.show_solution() }}
      >
        if play.is_showing {
          <Icon name={icons.square}/>"Stop"
        } else {
          <Icon name={icons.eye}/>"Show me"
        }
      </button>
    }
  </div>
}
