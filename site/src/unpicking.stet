// The two ways to give up an unfinished thread: Start over, and Weave on in a design's close-up.
//
// They keep one rule. Agreeing covers only the very thread that was asked about, which another tab
// may change while the question is open. So each passes that thread to the step that unpicks it,
// and asks again if that step refuses.
import router
import widgets/dialog
import ./gallery { Design, Gallery }
import ./saved_drafts
import ./session { session }

const throws_worth_asking_about = 3

pub fn start_over(play: session) {
  if play.game.throws().size < throws_worth_asking_about or play.is_kept {
    _ = play.start_over(play.game.throws())
    return
  }

  while not play.game.throws().is_empty() {
    asked_about = play.game.throws()
    if not await confirm_starting_over(asked_about.size) { return }
    if play.start_over(asked_about) { break }
  }
}

// Opens a design on its board. Returns false if the player chooses to keep the thread that's there.
pub fn reopen_on_board(take design: Design) -> Bool {
  // Reopening changes no design, and earns no stars.
  claim never uses Gallery.add
  claim never uses Gallery.keep
  claim never uses Gallery.remove

  while not saved_drafts.reopen(design, []) {
    asked_about = saved_drafts.find(design.puzzle_id)
    if not await confirm_replacing(asked_about.size) { return false }
    if saved_drafts.reopen(design, asked_about) { break }
  }

  router.push("/play/{design.puzzle_id}")
  true
}

fn confirm_starting_over(throws: Size) -> Bool {
  detail = "Your {throws.with_noun("throw")} will be unpicked."
  await dialog.confirm("Start over?", detail: detail, accept: "Unpick them")
}

fn confirm_replacing(throws: Size) -> Bool {
  await dialog.confirm(
    "Replace your unfinished thread?",
    detail: "You left {throws.with_noun("throw")} on this board, which will be unpicked.",
    accept: "Replace it",
    is_destructive: true,
  )
}
