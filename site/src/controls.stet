// The panel for aiming exactly, and for taking throws back.
import icons { Icon }
import ./board { units_per_cm }
import ./flight { Throw }
import ./puzzle { Puzzle }
import ./session { session }
import ./unpicking { start_over }

fn centimeters(length: Int) -> Text { (F64(length) / F64(units_per_cm)).to_fixed(0) }

pub view Tally(puzzle: Puzzle, play: session) {
  thread = play.game.thread

  <dl class="tally">
    <div>
      <dt>"Throws"</dt>
      <dd>
        "{play.game.throws().size}"
        if puzzle.picture is not none { <small>" par {puzzle.par()}"</small> }
      </dd>
    </div>
    <div>
      <dt>"Spare thread"</dt>
      <dd>
        {centimeters(thread.length - thread.laid)}
        <small>" of {centimeters(thread.length)} cm"</small>
      </dd>
    </div>
  </dl>
  <div class="spool">
    <div style.width="{100 * (thread.length - thread.laid) / thread.length}%"></div>
  </div>
}

// A slider or a choice that has the focus moves by the arrow keys, in place of the shortcuts.
pub fn keep_arrows(event: KeyEvent) {
  if event.key.starts_with("Arrow") { event.stop_propagation() }
}

// A button that has the focus is pressed by Space, in place of a throw.
pub fn keep_space(event: KeyEvent) {
  if event.key == " " and not event.target_is_self { event.stop_propagation() }
}

pub view Controls(puzzle: Puzzle, play: session) {
  <div class="aiming">
    <label>
      <span>"Direction" <b aria-hidden="true">"{play.aim.bearing}°"</b></span>
      <input
        type="range"
        on.keydown={keep_arrows(event)}
        disabled={play.is_showing}
        min="0"
        max="359"
        aria-label="Direction"
        value={play.aim.bearing}
        on.input={play.set_aim(Throw { ..play.aim, bearing: value })}
      />
    </label>
    <label>
      <span>"Power" <b aria-hidden="true">"{play.aim.power}%"</b></span>
      <input
        type="range"
        on.keydown={keep_arrows(event)}
        disabled={play.is_showing}
        min="1"
        max="100"
        aria-label="Power"
        value={play.aim.power}
        on.input={play.set_aim(Throw { ..play.aim, power: value })}
      />
    </label>
    // A button that's really disabled would lose the keyboard's focus at every throw.
    <button class="primary" aria-disabled={not play.can_throw} on.click={play.launch()}>
      "Throw"
    </button>
  </div>
  <div class="actions" on.keydown={keep_space(event)}>
    <button disabled={not play.can_undo} on.click={play.undo()}>
      <Icon name={icons.undo_2}/>"Undo"
    </button>
    <button disabled={not play.can_undo} on.click={await start_over(play)}>
      <Icon name={icons.refresh_ccw}/>"Start over"
    </button>
    <button disabled={not play.can_tie_off} on.click={play.tie_off()}>
      <Icon name={icons.scissors}/>"Tie off"
    </button>
    if not puzzle.solution.is_empty() {
      <button
        disabled={not play.can_throw and not play.is_showing}
        on.click={if play.is_showing { play.settle() } else { play.show_solution() }}
      >
        if play.is_showing {
          <Icon name={icons.square}/>"Stop"
        } else {
          <Icon name={icons.eye}/>"Show me"
        }
      </button>
    }
  </div>
}
