// The screen on which a board is played.
import widgets/shortcuts
import ./controls { Controls }
import ./aim { nudged }
import ./brief { Brief, advice }
import ./keys
import ./made
import ./puzzle { Puzzle }
import ./result { Result }
import ./session { session }
import ./sharing { MadeBoardButtons }
import ./slingshot { Slingshot }
import ./tally { Tally }
import ./wrap_list { Progress }

pub view Play(puzzle: Puzzle) {
  live play = session(puzzle)
  live is_made = made.read_id(puzzle.id) is not none
  live progress = Progress { throws: @play.game.throws().size, is_moving: @play.game.is_moving() }
  live caption = if @play.is_showing {
    "Here's one way. Your own thread will be back in a moment."
  } else if @play.game.is_moving() {
    ""
  } else if @play.is_kept {
    "Tied off, and kept in your gallery."
  } else if @play.finished is not none {
    "Tied off, but this browser couldn't save it."
  } else if @play.pull is not none {
    "Let go to throw."
  } else if not @play.can_undo {
    "Pull back anywhere on the cloth, and let go."
  } else {
    @play.verdict.map(advice) else "Throw again from where the puck stopped."
  }

  var listener = shortcuts.Listener()

  fn order_for(event: KeyEvent) -> keys.Order? { @listener.press(event, keys.commands) }

  fn press(event: KeyEvent) {
    order = order_for(event) else return
    match order {
      :nudge(degrees, power) => @play.set_aim(nudged(@play.aim, degrees, power))
      :throw => if not event.repeat { @play.launch() }
      :undo => if @play.can_undo and not event.repeat { @play.undo() }
      :cancel => @play.cancel_pull()
    }
  }

  <title>"{puzzle.name} · Thread Around the Dots"</title>
  <main id="play" tabindex="-1" class="play dye-{puzzle.dye.name}" on.keydown={press(event)}>
    <section class="panel brief" aria-label="Pattern">
      <Brief puzzle={puzzle} made={@play.wraps} progress={@progress}/>
    </section>
    <div class="stage">
      <Slingshot play={@play}/>
      <p class="caption" role="status">{@caption}</p>
    </div>
    <section class="panel controls" aria-label="Controls">
      <Tally puzzle={puzzle} play={@play}/>
      if @play.finished is some(design) {
        <Result puzzle={puzzle} design={design} play={@play}/>
      } else {
        <Controls puzzle={puzzle} play={@play}/>
      }
      if @is_made { <MadeBoardButtons id={puzzle.id}/> }
    </section>
  </main>
}
