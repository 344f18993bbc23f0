// The unfinished threads, as this tab reads and changes them.
import ./drafts
import ./flight { Throw }
import ./gallery { Design }
import ./saved
import ./saved_gallery

// Drafts go by a puzzle's whole id, so a challenge's is apart from its board's and from any
// other's.
pub fn find(id: Str) -> List<Throw> {
  claim any drafts.find(_, asked) returned found { asked == id and found == result }

  drafts.find(saved.shown_drafts, id)
}

pub fn set(id: Str, seen: [Throw], throws: [Throw]) {
  if throws != seen {
    saved.change_drafts(it => {
      claim before drafts.update(_, changed, _, _) { changed == id }

      drafts.update(edit it, id, seen, throws)
    })
  }
}

// Makes a design the unfinished thread of its puzzle. Returns false, and leaves the thread that's
// there, if that would be lost and isn't the one that the player has `given_up`.
pub fn reopen(design: Design, given_up: [Throw]) -> Bool {
  // A design that only this tab has is no reason to let its throws go.
  saved.catch_up()
  stored = saved_gallery.stored_designs()
  var is_reopened = false
  saved.change_drafts(it => {
    claim before drafts.reopen(_, chosen, _, lost) { chosen == design and lost == given_up }

    is_reopened = drafts.reopen(edit it, design, stored, given_up)
  })

  is_reopened
}
