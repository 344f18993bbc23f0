// The throws so far on each board that has been left unfinished. A browser's tabs share them.
import ./flight { Throw }
import ./gallery { Design }

pub type Drafts = Map<Text, List<Throw>>

pub fn find(drafts: Drafts, id: Str) -> List<Throw> { drafts.get(id) else [] }

// `seen` is the draft that a tab was working from. If that's out of date, nothing changes, so a tab
// can't erase throws that it never had.
pub fn update(edit drafts: Drafts, id: Str, seen: [Throw], throws: [Throw]) {
  spec before = find(old drafts, id)
  claim find(drafts, id) == if before == seen { throws } else { before }
  claim every other: Text { other == id or drafts.get(other) == (old drafts).get(other) }

  if find(drafts, id) == seen { put(edit drafts, id, throws) }
}

fn put(edit drafts: Drafts, id: Str, throws: [Throw]) {
  if throws.is_empty() { _ = drafts.swap_remove(id) } else { drafts[id] = throws }
}

// `mine` and `theirs` were both made from `base`. This is theirs, with each draft that was changed
// in mine, unless they've saved a thread of their own there. Emptying a board saves no thread.
pub fn merge(base: Drafts, mine: Drafts, theirs: Drafts) -> Drafts {
  claim every id: Text { find(result, id) == merged_draft(base, mine, theirs, id) }

  var merged = theirs
  ids = base.keys() + mine.keys()
  for at, id in ids {
    invariant every done: Text {
      find(merged, done)
        == if ids[..at].has(done) {
          merged_draft(base, mine, theirs, done)
        } else {
          find(theirs, done)
        }
    }

    (before, own, other) = (find(base, id), find(mine, id), find(theirs, id))
    if own != before and (other == before or other.is_empty()) { put(edit merged, id, own) }
  }

  merged
}

spec fn merged_draft(base: Drafts, mine: Drafts, theirs: Drafts, id: Str) -> [Throw] {
  if find(mine, id) == find(base, id) { return find(theirs, id) }
  has_saved_a_thread = find(theirs, id) != find(base, id) and not find(theirs, id).is_empty()
  if has_saved_a_thread { find(theirs, id) } else { find(mine, id) }
}

spec fn begins(throws: [Throw], start: [Throw]) -> Bool {
  start.size <= throws.size and every i, throw in start { throws[i] == throw }
}

spec fn hangs(designs: [Design], id: Str, throws: [Throw]) -> Bool {
  any design in designs { design.puzzle_id == id and design.throws == throws }
}

// Makes a design's throws the draft of its own puzzle, and returns whether it did. It won't if that
// would lose a thread, unless it's the one that the player has `given_up`. `stored` is the designs
// that the browser has stored.
pub fn reopen(edit drafts: Drafts, design: Design, stored: [Design], given_up: [Throw]) -> Bool {
  spec before = find(old drafts, design.puzzle_id)
  claim result
    == (before == given_up
      or begins(design.throws, before)
      or hangs(stored, design.puzzle_id, before))
  claim find(drafts, design.puzzle_id) == if result { design.throws } else { before }
  claim every other: Text {
    other == design.puzzle_id or drafts.get(other) == (old drafts).get(other)
  }

  // The player can still get back to every thread that they had, but for one that they gave up.
  claim every puzzle_id, thread in old drafts {
    begins(find(drafts, puzzle_id), thread)
      or hangs(stored, puzzle_id, thread)
      or (puzzle_id == design.puzzle_id and thread == given_up)
  }

  id = design.puzzle_id
  draft = find(drafts, id)
  is_begun = draft.size <= design.throws.size and design.throws[..draft.size] == draft
  is_stored = stored.any(other => other.puzzle_id == id and other.throws == draft)
  if not is_begun and not is_stored and draft != given_up { return false }
  update(edit drafts, id, draft, design.throws)
  true
}
