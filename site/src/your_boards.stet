// The part of the Patterns screen that lists the boards that a player has made.
import icons { Icon }
import widgets/toasts
import ./drawing { Picture }
import ./made { MadeId }
import ./saved_boards
import ./weave { Weave }

action remove(id: MadeId) {
  overlap if running

  gap = saved_boards.remove(id) else return
  if await toasts.show_with_button("The board was removed.", "Undo") {
    saved_boards.put_back(id, gap)
  }

  saved_boards.forget(gap)
}

pub view YourBoards() {
  <h2>"Your boards"</h2>
  <p class="lead">"Lay out a board, weave on it, and send it to a friend."</p>
  <p><a class="button primary" href="/make"><Icon name={icons.plus}/>"Make a board"</a></p>
  <ul aria-label="Your boards" tabindex="-1">
    for id in saved_boards.ids { <Tile id={id}/> }
  </ul>
}

view Tile(id: MadeId) {
  puzzle = made.puzzle_of(id)
  unthrown = Weave { wraps: [], end: puzzle.board.puck }

  <li>
    <a class="tile dye-{puzzle.dye.name}" href="/play/{id}">
      <div aria-hidden="true"><Picture board={puzzle.board} weave={unthrown}/></div>
      <strong>{puzzle.name}</strong>
    </a>
    <button class="ghost small" aria-label="Remove {puzzle.name}" on.click={remove(id)}>
      <Icon name={icons.trash_2}/>"Remove"
    </button>
  </li>
}
