import widgets/dialog
import ./bench { Bench }
import ./catalog
import ./challenge
import ./drafts
import ./flight { Flight }
import ./gallery { Gallery }
import ./gallery_screen
import ./layout { Layout, NotFound }
import ./maker
import ./next_pattern { next_pattern }
import ./patterns_screen
import ./play { Play }
import ./saved
import ./saved_drafts
import ./saved_gallery
import ./saved_pictures
import ./unpicking

// These claims cover every handler and task. A design is kept only as the bench gave it, so it's
// the player's own thread, at rest.
claim before saved_gallery.keep(_, design) {
  any Bench.design(_) returned given { given == design }
}

claim never uses Gallery.keep except [saved_gallery.keep]

// The only other way into the gallery is to put back what was just removed.
claim before saved_gallery.put_back(design, _) { saved_gallery.remove(design) called }
claim never uses Gallery.add except [saved_gallery.keep, saved_gallery.put_back]

// Only a close-up's Remove takes a design out, so weaving on from one can't.
claim never uses Gallery.remove except [gallery_screen.remove]

// A draft is the player's own throws, until the browser has stored them as a design.
claim before saved_drafts.set(_, _, throws) {
  (throws.is_empty() and saved_gallery.keep returned true)
    or any Bench.draft(_) returned own { own == throws }
}

// The only other way to change a draft is a close-up's Weave on. That gives a thread up only if
// it's one that was read from the design's own puzzle, and the player has said yes.
claim never uses drafts.update except [saved_drafts.set, saved_drafts.reopen]
claim never uses saved_drafts.reopen except [unpicking.reopen_on_board]

claim before saved_drafts.reopen(design, given_up) {
  given_up.is_empty()
    or (dialog.confirm returned true
      and any saved_drafts.find(id) returned seen { id == design.puzzle_id and seen == given_up })
}

// Besides those, what's saved changes only by merging what's waiting with other tabs' saves.
claim never uses gallery.merge except [saved.catch_up]
claim never uses drafts.merge except [saved.catch_up]

// A solution can't become the player's own by being put on a new bench.
claim before Bench.new(_, throws) {
  throws.is_empty() or any saved_drafts.find(_) returned own { own == throws }
}

// Replaying throws is slow, so away from a board it's only done for a picture that's missing.
claim never uses Flight.tick except [Home, Chosen, saved_pictures.fill]

view Home() at "/" in Layout {
  // This is chosen once, so that the board stays when its pattern has been matched.
  var puzzle = next_pattern() else catalog.free_boards[0]

  <Play puzzle={@puzzle}/>
}

view Chosen(id: Text) at "/play/{id}" in Layout {
  if challenge.find_by_replaying(id) is some(puzzle) {
    <Play puzzle={puzzle}/>
  } else {
    <NotFound/>
  }
}

view Elsewhere() at else in Layout { <NotFound/> }
