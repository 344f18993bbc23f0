import ./catalog
import ./drawing { Picture }
import ./layout { Layout }
import ./puzzle { Puzzle }
import ./result { Stars }
import ./saved_gallery
import ./your_boards { YourBoards }

view Patterns() at "/patterns" in Layout {
  live matched = catalog.patterns.count(puzzle => saved_gallery.stars(puzzle) > 0)

  <title>"Patterns · Thread Around the Dots"</title>
  <main class="shelf">
    <h1>"Patterns"</h1>
    <p>"{@matched} of {catalog.patterns.size} matched. Finish within par for three stars."</p>
    <ul>
      for puzzle in catalog.patterns { <Tile puzzle={puzzle}/> }
    </ul>
    <h2>"Free boards"</h2>
    <p>"Plenty of thread, and no picture to follow."</p>
    <ul>
      for puzzle in catalog.free_boards { <Tile puzzle={puzzle}/> }
    </ul>
    <YourBoards/>
  </main>
}

view Tile(puzzle: Puzzle) {
  <li>
    <a class="tile dye-{puzzle.dye.name}" href="/play/{puzzle.id}">
      <div aria-hidden="true"><Picture board={puzzle.board} weave={puzzle.picture}/></div>
      <strong>{puzzle.name}</strong>
      if puzzle.picture is not none { <Stars count={saved_gallery.stars(puzzle)}/> }
    </a>
  </li>
}
