// What the browser keeps between visits.
import storage
import ./catalog
import ./drafts { Drafts }
import ./flight { Throw }
import ./gallery { Design, Gallery }
import ./puzzle { Puzzle }

live kept = storage.slot("gallery", Gallery())
live unfinished = storage.slot("drafts", Drafts())

pub live designs = @kept.value.designs

pub fn stars(puzzle: Puzzle) -> Int { @kept.value.stars(puzzle) }

// Returns whether the browser stored it. If not, it may only last until the page is closed.
pub fn keep(puzzle: Puzzle, design: Design) -> Bool {
  proved require design.puzzle_id == puzzle.id

  @kept.change(it => it.keep(puzzle, design))
  not @kept.has_failed
}

pub fn remove(design: Design) { @kept.change(it => it.remove(design)) }

pub fn put_back(design: Design, place: Size) { @kept.change(it => it.add(design, place: place)) }

pub fn draft(id: Str) -> List<Throw> { drafts.find(@unfinished.value, id) }

pub fn set_draft(id: Str, seen: [Throw], throws: [Throw]) {
  if throws != seen {
    @unfinished.change(it => drafts.update(edit it, id, seen, throws))
  }
}

// The next pattern that hasn't been matched, going round to the start if need be.
pub fn next_pattern(after: Str = "") -> Puzzle? {
  start = catalog.patterns.find_where(puzzle => puzzle.id == after).map(at => at + 1) else 0
  (catalog.patterns[start..] + catalog.patterns[..start]).first_where(puzzle => stars(puzzle) == 0)
}
