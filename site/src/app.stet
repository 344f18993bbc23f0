import widgets/dialog
import ./bench { Bench }
import ./board_list
import ./catalog
import ./challenge
import ./drafts
import ./flight { Flight }
import ./gallery { Gallery }
import ./gallery_screen
import ./layout { Layout, NotFound }
import ./maker
import ./next_pattern { next_pattern }
import ./patterns_screen
import ./play { Play }
import ./saved
import ./saved_boards
import ./saved_drafts
import ./saved_gallery
import ./saved_pictures
import ./unpicking

// These claims cover every handler and task. They say what may change each thing that's saved,
// apart from the sound's setting and the pictures, whose slots only their own files can reach.

// The gallery changes in four ways.
// - A design is kept, only as the bench gave it. So it's the player's own thread, at rest.
// - A design is removed, only by a close-up's Remove. So weaving on from one can't remove it.
// - A design that was just removed is put back.
// - A change that's waiting is merged with what other tabs have saved.
claim never uses saved.change_gallery except [
  saved_gallery.keep,
  saved_gallery.remove,
  saved_gallery.put_back,
]

claim never uses Gallery.keep except [saved_gallery.keep]

claim before saved_gallery.keep(_, design) {
  any Bench.design(_) returned given { given == design }
}

claim never uses Gallery.remove except [gallery_screen.remove]
claim never uses Gallery.add except [saved_gallery.keep, saved_gallery.put_back]
claim before saved_gallery.put_back(design, _) { saved_gallery.remove(design) called }
claim never uses gallery.merge except [saved.catch_up]

// A draft changes in three ways.
// - A board sets it to the player's own throws, or empties it once they're stored as a design.
// - A close-up's Weave on replaces it. That gives a thread up only if it's one that was read from
//   the design's own puzzle, and the player has said yes.
// - A change that's waiting is merged with what other tabs have saved.
claim never uses saved.change_drafts except [saved_drafts.set, saved_drafts.reopen]
claim never uses drafts.update except [saved_drafts.set, saved_drafts.reopen]

claim before saved_drafts.set(_, _, throws) {
  (throws.is_empty() and saved_gallery.keep returned true)
    or any Bench.draft(_) returned own { own == throws }
}

claim never uses saved_drafts.reopen except [unpicking.reopen_on_board]

claim before saved_drafts.reopen(design, given_up) {
  given_up.is_empty()
    or (dialog.confirm returned true
      and any saved_drafts.find(id) returned seen { id == design.puzzle_id and seen == given_up })
}

claim never uses drafts.merge except [saved.catch_up]

// Your boards changes in the same four ways as the gallery: a board is added, removed or put back,
// or a change that's waiting is merged.
claim never uses saved.change_boards except [
  saved_boards.add,
  saved_boards.remove,
  saved_boards.put_back,
]

claim never uses board_list.merge except [saved.catch_up]

// A solution can't become the player's own by being put on a new bench.
claim before Bench.new(_, throws) {
  throws.is_empty() or any saved_drafts.find(_) returned own { own == throws }
}

// Replaying throws is slow, so away from a board it's only done for a picture that's missing.
claim never uses Flight.tick except [Home, Chosen, saved_pictures.fill]

view Home() at "/" in Layout {
  // This is chosen once, so that the board stays when its pattern has been matched.
  var puzzle = next_pattern() else catalog.free_boards[0]

  <Play puzzle={@puzzle}/>
}

view Chosen(id: Text) at "/play/{id}" in Layout {
  if challenge.find_by_replaying(id) is some(puzzle) {
    <Play puzzle={puzzle}/>
  } else {
    <NotFound/>
  }
}

view Elsewhere() at else in Layout { <NotFound/> }
