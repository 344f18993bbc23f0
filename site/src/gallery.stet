// The finished threads that a player has kept, and their best results.
import json { Json }
import ./flight { Throw }
import ./lists
import ./puzzle { Puzzle }
import ./weave { Weave }

// The weave is kept beside the throws that made it, so that drawing it needs no replay.
pub data Design is Json { puzzle_id: Text, throws: List<Throw>, weave: Weave }

pub fn Design.matches(self, puzzle: Puzzle) -> Bool {
  claim result == (puzzle.picture is some(picture) and picture.wraps == @weave.wraps)

  puzzle.judge(@weave.wraps) is some(:matched)
}

// Other files can't write these fields, so the claims below cover every change.
pub type Gallery {
  // The newest is first.
  pub readonly designs: List<Design> = [],
  // This is by the puzzle's id, and outlasts the design that set it.
  fewest_throws: Map<Text, Int> = Map(),
}

pub Gallery is Json

pub fn Gallery.new() -> Gallery { Gallery {} }

// If there are no longer enough designs to reach `place`, it goes last.
pub fn Gallery.add(edit self, design: Design, place: Size = 0) {
  spec before = old @designs
  spec at = min(place, before.size)
  claim @designs == if before.has(design) { before } else { before[..at] + [design] + before[at..] }
  claim identical(@fewest_throws, old @fewest_throws)

  if not @designs.has(design) { @designs.insert(min(place, @designs.size), design) }
}

pub fn Gallery.remove(edit self, design: Design) {
  claim not @designs.has(design) and identical(@fewest_throws, old @fewest_throws)
  claim every other in old @designs { other == design or @designs.has(other) }
  claim every other in @designs { (old @designs).has(other) }

  @designs.retain(other => other != design)
}

// Keeps a thread that has just been finished, and scores it if it matches.
pub fn Gallery.keep(edit self, puzzle: Puzzle, design: Design) {
  proved require design.puzzle_id == puzzle.id

  // A design that's tied off again stays in its place, and a new one goes first.
  claim @designs == if (old @designs).has(design) { old @designs } else { [design] + old @designs }
  claim if design.matches(puzzle) {
    @fewest_throws.get(puzzle.id) is some(best) and best <= design.throws.size
  } else {
    identical(@fewest_throws, old @fewest_throws)
  }

  // Playing again never spoils a best result.
  claim every id, before in old @fewest_throws {
    @fewest_throws.get(id) is some(best) and best <= before
  }

  // A result that changes is this design's own: on the puzzle it was made for, in the throws it
  // took.
  claim every id, best in @fewest_throws {
    (old @fewest_throws).get(id) == best or (id == design.puzzle_id and best == design.throws.size)
  }

  @add(design)
  if design.matches(puzzle) {
    throws = design.throws.size
    @fewest_throws[puzzle.id] = min(throws, @fewest_throws.get(puzzle.id) else throws)
  }
}

// `mine` and `theirs` were both made from `base`. This is theirs, with the changes in mine.
pub fn merge(base: Gallery, mine: Gallery, theirs: Gallery) -> Gallery {
  claim result.designs == lists.merge(base.designs, mine.designs, theirs.designs)

  // Neither tab's new result is spoiled, and none is made up.
  claim every id, best in theirs.fewest_throws { result.has_matched_within(id, best) }
  claim every id, best in mine.fewest_throws {
    base.fewest_throws.get(id) == best or result.has_matched_within(id, best)
  }

  claim every id, best in result.fewest_throws {
    mine.fewest_throws.get(id) == best or theirs.fewest_throws.get(id) == best
  }

  var fewest_throws = theirs.fewest_throws
  for id, best in mine.fewest_throws {
    if base.fewest_throws.get(id) == best { continue }
    fewest_throws[id] = min(best, fewest_throws.get(id) else best)
  }

  Gallery { designs: lists.merge(base.designs, mine.designs, theirs.designs), fewest_throws }
}

spec fn Gallery.has_matched_within(self, id: Str, throws: Int) -> Bool {
  @fewest_throws.get(id) is some(best) and best <= throws
}

// A puzzle that hasn't been matched has none.
pub fn Gallery.stars(self, puzzle: Puzzle) -> Int {
  @fewest_throws.get(puzzle.id).map(throws => puzzle.stars(throws)) else 0
}
