// The throws so far on each board that has been left unfinished. A browser's tabs share them.
import ./flight { Throw }
import ./gallery { Design }

pub type Drafts = Map<Text, List<Throw>>

pub fn find(drafts: Drafts, id: Str) -> List<Throw> { drafts.get(id) else [] }

// `seen` is the draft that a tab was working from. If that's out of date, nothing changes, so a tab
// can't erase throws that it never had.
pub fn update(edit drafts: Drafts, id: Str, seen: [Throw], throws: [Throw]) {
  spec before = find(old drafts, id)
  claim find(drafts, id) == if before == seen { throws } else { before }
  claim every other: Text { other == id or drafts.get(other) == (old drafts).get(other) }

  if find(drafts, id) != seen { return }
  if throws.is_empty() { _ = drafts.swap_remove(id) } else { drafts[id] = throws }
}

// Makes a design's throws the draft of its own puzzle, and returns whether it did. It won't if that
// would lose a thread, unless it's the one that the player has `given_up`. `stored` is the designs
// that the browser has stored.
pub fn reopen(edit drafts: Drafts, design: Design, stored: [Design], given_up: [Throw]) -> Bool {
  id = design.puzzle_id
  draft = find(drafts, id)
  is_begun = draft.size <= design.throws.size and design.throws[..draft.size] == draft
  is_stored = stored.any(other => other.puzzle_id == id and other.throws == draft)
  if not is_begun and not is_stored and draft != given_up { return false }
  update(edit drafts, id, draft, design.throws)
  true
}
