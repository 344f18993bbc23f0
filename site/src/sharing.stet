// Sending a board or a challenge to a friend.
import browser
import icons { Icon }
import router
import widgets/toasts
import ./keys { keep_space }

// `purpose` is a sentence that says what the link does.
pub fn copy_link(take id: Text, take purpose: Text) {
  if await Clipboard.write("{window.location.origin}/play/{id}") {
    toasts.show("Link copied. {purpose}", kind: :success)
  } else {
    toasts.show("The link couldn't be copied. Send this page's address instead.", kind: :warning)
    router.push("/play/{id}")
  }
}

pub view MadeBoardButtons(id: Text) {
  <div class="row" on.keydown={keep_space(event)}>
    <button class="small" on.click={await copy_link(id, "It opens this board in any browser.")}>
      <Icon name={icons.link}/>"Copy link"
    </button>
    <a class="button small" href="/make/{id}"><Icon name={icons.pencil}/>"Edit a copy"</a>
  </div>
}
