import widgets/dialog
import widgets/shortcuts
import ./keys

pub view Help(on.close) {
  <dialog.Dialog aria-label="How to play" on.close={on.close()}>
    <div class="stack">
      <h2 tabindex="-1" autofocus style.outline="none">"How to play"</h2>
      <p>
        <b>"Pull back and let go. "</b>
        "The dots show how the throw will begin. The next one starts wherever the puck stops."
      </p>
      <p>
        <b>"Throw across the thread to swing. "</b>
        "Throw away from it to let out any spare thread, and toward it to wind some in."
      </p>
      <p>
        <b>"Make exactly the wanted wraps, "</b>
        "in order and the right way round. Any bend at a peg is a wrap, and another begins just short of each full turn. Unwind one, and it's gone."
      </p>
      <p><b>"Tie off "</b> "a thread that you like, matched or not, to keep it in the gallery."</p>
      <div class="wide-only"><shortcuts.Sheet commands={keys.commands}/></div>
      <button class="primary" on.click={on.close()}>"Got it"</button>
    </div>
  </dialog.Dialog>
}
