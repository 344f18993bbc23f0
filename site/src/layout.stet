// What's round every screen.
import icons { Icon }
import router
import widgets/dialog
import widgets/toasts
import widgets/tooltips
import ./made
import ./saved
import ./saved_boards
import ./sound
import ./help { Help }

pub view Layout(children: view()) {
  var shows_help = false
  live sound_label = if sound.is_on { "Turn sound off" } else { "Turn sound on" }
  live section = router.segments().first() else ""

  // The focus goes to the board, if there is one, so that the keys can be tried at once.
  fn close_help() {
    @shows_help = false
    Window.focus("play")
  }

  <header>
    <a class="name" href="/"><img src="/icon.svg" alt=""/><span>"Thread Around the Dots"</span></a>
    <nav>
      <a href="/patterns" aria-current={if @section == "patterns" { "page" }}>
        "Patterns"
      </a>
      <a href="/gallery" aria-current={if @section == "gallery" { "page" }}>
        "Gallery"
      </a>
    </nav>
    <button
      class="ghost icon"
      aria-label={@sound_label}
      data-tip={@sound_label}
      on.click={sound.toggle()}
    >
      <Icon name={if sound.is_on { icons.volume_2 } else { icons.volume_x }}/>
    </button>
    <button
      class="ghost icon"
      aria-label="How to play"
      data-tip="How to play"
      on.click={@shows_help = true}
    >
      <Icon name={icons.circle_question_mark}/>
    </button>
  </header>
  if saved.is_gallery_unreadable {
    <p class="alert warning" role="alert">
      "Your saved gallery and stars couldn't be read. "
      "The next design that you keep will start a new gallery."
    </p>
  }
  if saved.are_boards_unreadable {
    <p class="alert warning" role="alert">
      "Your saved boards couldn't be read. The next board that you save will start a new list."
    </p>
  }
  if saved.are_drafts_unreadable {
    <p class="alert warning" role="alert">
      "Your unfinished threads couldn't be read. The next throw will start saving them afresh."
    </p>
  }
  <Unstored/>
  children()
  if @shows_help { <Help on.close={close_help()}/> }
  <dialog.ConfirmDialog/>
  <tooltips.Tooltips/>
  <toasts.ToastList/>
}

// These can't be dismissed, and stay until the changes are stored.
view Unstored() {
  <div class="unstored">
    if saved.are_drafts_waiting {
      <UnstoredChanges changed="your unfinished threads" next="throw"/>
    }
    if saved.is_gallery_waiting { <UnstoredChanges changed="your gallery" next="design"/> }
    if saved.are_boards_waiting and saved_boards.unstored_ids.is_empty() {
      <UnstoredChanges changed="Your boards" next="board"/>
    }
    for i, id in saved_boards.unstored_ids key i {
      <p class="alert warning" role="alert">
        "The board “{made.puzzle_of(id).name}” couldn't be stored. Copy its link to keep it."
      </p>
    }
  </div>
}

view UnstoredChanges(changed: Str, next: Str) {
  <p class="alert warning" role="alert">
    "The latest changes to {changed} couldn't be stored. "
    "Leave this tab open, and your next {next} will try again."
  </p>
}

pub view NotFound() {
  <title>"Not found · Thread Around the Dots"</title>
  <main class="shelf">
    <h1>"This thread leads nowhere"</h1>
    <p>"There's no board at this address. " <a href="/patterns">"Choose a pattern"</a></p>
  </main>
}
