// How many throws have been made, and how much thread is spare.
import ./board { units_per_cm }
import ./puzzle { Puzzle }
import ./session { session }

fn centimeters(length: Int) -> Text { (F64(length) / F64(units_per_cm)).to_fixed(0) }

pub view Tally(puzzle: Puzzle, play: session) {
  thread = play.game.thread

  <dl class="tally">
    <div>
      <dt>"Throws"</dt>
      <dd>
        "{play.game.throws().size}"
        if puzzle.picture is not none { <small>" par {puzzle.par()}"</small> }
      </dd>
    </div>
    <div>
      <dt>"Spare thread"</dt>
      <dd>
        {centimeters(thread.length - thread.laid)}
        <small>" of {centimeters(thread.length)} cm"</small>
      </dd>
    </div>
  </dl>
  <div class="spool">
    <div style.width="{100 * (thread.length - thread.laid) / thread.length}%"></div>
  </div>
}
