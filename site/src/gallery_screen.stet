import icons { Icon }
import widgets/dialog
import widgets/toasts
import ./brief { Comparison }
import ./challenge
import ./drawing { Picture }
import ./gallery { Design }
import ./layout { Layout }
import ./puzzle { Puzzle }
import ./result { Stars, outcome }
import ./saved
import ./saved_gallery
import ./saved_pictures
import ./sharing { copy_link }
import ./unpicking { reopen_on_board }

data Exhibit { design: Design, puzzle: Puzzle }

// A design that was saved by another version of the page may name a board or a peg that isn't here.
fn exhibit(design: Design) -> Exhibit? {
  puzzle = try saved_pictures.find_puzzle(design.puzzle_id)
  if not design.weave.fits(puzzle.board) { return none }
  Exhibit { design, puzzle }
}

action remove(design: Design, puzzle: Puzzle) {
  overlap if running

  gap = saved_gallery.remove(design) else return
  if await toasts.show_with_button("The design was removed.", "Undo") {
    saved_gallery.put_back(design, gap, puzzle)
  }

  saved_gallery.forget(gap)
}

view GalleryScreen() at "/gallery" in Layout {
  var opened: Exhibit? = none
  live exhibits = saved_gallery.designs.filter_map(exhibit)
  live unstored = @exhibits.count(shown => saved_gallery.unstored_designs.has(shown.design))

  // A view's tasks start before it's drawn, so no design is ever missing for want of a picture.
  task fill_pictures {
    restart on saved_gallery.designs, saved_pictures.known

    saved_pictures.fill(saved_gallery.designs)
  }

  <title>"Gallery · Thread Around the Dots"</title>
  <main class="shelf gallery" tabindex="-1">
    <h1>"Gallery"</h1>
    if @exhibits.is_empty() {
      <p>
        if not saved.is_gallery_unreadable { "Nothing hangs here yet. " }
        "Match a pattern, or tie off a design of your own."
      </p>
      <a class="button primary" href="/">"Start weaving"</a>
    } else {
      <p>
        "{@exhibits.size.with_noun("design")}, "
        if @unstored == 0 { "kept in this browser." } else { "{@unstored} not stored." }
      </p>
      <ul>
        for i, shown in @exhibits key i { <Tile shown={shown} on.open={@opened = shown}/> }
      </ul>
    }
    if @opened is some(shown) { <CloseUp shown={shown} on.close={@opened = none}/> }
  </main>
}

view Tile(shown: Exhibit, on.open) {
  Exhibit { design, puzzle } = shown

  <li>
    <button class="plain tile dye-{puzzle.dye.name}" on.click={on.open()}>
      <div aria-hidden="true"><Picture board={puzzle.board} weave={design.weave}/></div>
      <strong>{puzzle.name}</strong>
      <small class="muted">{outcome(puzzle, design)}</small>
      if design.matches(puzzle) { <Stars count={puzzle.stars(design.throws.size)}/> }
      <UnstoredMark design={design}/>
    </button>
  </li>
}

view UnstoredMark(design: Design) {
  if saved_gallery.unstored_designs.has(design) { <span class="badge warning">"Not stored"</span> }
}

view CloseUp(shown: Exhibit, on.close) {
  var has_declined = false

  Exhibit { design, puzzle } = shown

  <dialog.Dialog aria-label={puzzle.name} on.close={on.close()}>
    <div class="close-up dye-{puzzle.dye.name}">
      <header>
        <hgroup>
          <h2>{puzzle.name}</h2>
          <p>{outcome(puzzle, design)}</p>
          <UnstoredMark design={design}/>
        </hgroup>
        <button class="ghost icon" aria-label="Close" on.click={on.close()}>
          <Icon name={icons.x}/>
        </button>
      </header>
      <figure><Picture board={puzzle.board} weave={design.weave}/></figure>
      <Comparison puzzle={puzzle} made={design.weave.wraps}/>
      <footer>
        <button
          on.click={
            remove(design, puzzle)
            on.close()
          }
        >
          <Icon name={icons.trash_2}/>"Remove"
        </button>
        <button on.click={@has_declined = not await reopen_on_board(design)}>"Weave on"</button>
        if challenge.id_for(design) is some(id) {
          <button
            class="primary"
            on.click={await copy_link(id, "It sets this design as a puzzle.")}
          >
            <Icon name={icons.link}/>"Challenge a friend"
          </button>
        } else {
          <p class="muted">
            "A link holds up to {challenge.max_throws} throws, "
            "and this design has {design.throws.size}."
          </p>
        }
      </footer>
      // Nothing else may lead to a challenge, or to a board that isn't in Your boards.
      if @has_declined {
        <a href="/play/{puzzle.id}">"Go to your unfinished thread"</a>
      }
    </div>
  </dialog.Dialog>
}
