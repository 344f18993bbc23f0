// The throws so far on each board that has been left unfinished. A browser's tabs share them.
import ./flight { Throw }

pub type Drafts = Map<Text, List<Throw>>

pub fn find(drafts: Drafts, id: Str) -> List<Throw> { drafts.get(id) else [] }

// `seen` is the draft that a tab was working from. If that's out of date, nothing changes, so a tab
// can't erase throws that it never had.
pub fn update(edit drafts: Drafts, id: Str, seen: [Throw], throws: [Throw]) {
  spec before = find(old drafts, id)
  claim find(drafts, id) == if before == seen { throws } else { before }
  claim every other: Text { other == id or drafts.get(other) == (old drafts).get(other) }

  if find(drafts, id) != seen { return }
  if throws.is_empty() { _ = drafts.swap_remove(id) } else { drafts[id] = throws }
}
