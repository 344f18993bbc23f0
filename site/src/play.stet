// The screen on which a board is played.
import ./controls { Controls, Tally }
import ./drawing { Picture }
import ./puzzle { Puzzle }
import ./session { session }
import ./slingshot { Slingshot }

pub view Play(puzzle: Puzzle) {
  live play = session(puzzle)

  <main class="play dye-{puzzle.dye.name}">
    <section class="panel brief" aria-label="Pattern">
      <Picture board={puzzle.board} weave={puzzle.picture}/>
    </section>
    <div class="stage"><Slingshot play={@play}/></div>
    <section class="panel controls" aria-label="Controls">
      <Tally puzzle={puzzle} play={@play}/>
      <Controls play={@play}/>
    </section>
  </main>
}
