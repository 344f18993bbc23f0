import ./catalog
import ./drawing { Picture }
import ./game { Game }
import ./hoop { Hoop }

view Page() {
  puzzle = catalog.patterns[0]

  <main class="play dye-{puzzle.dye.name}">
    <section class="brief">
      <Picture board={puzzle.board} weave={puzzle.picture}/>
    </section>
    <div class="stage"><Hoop thread={Game(puzzle.board).thread}></Hoop></div>
  </main>
}
