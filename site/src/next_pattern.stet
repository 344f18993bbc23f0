import ./catalog
import ./puzzle { Puzzle }
import ./saved_gallery

// The next pattern that hasn't been matched, going round to the start if need be.
pub fn next_pattern(after: Str = "") -> Puzzle? {
  start = catalog.patterns.find_where(puzzle => puzzle.id == after).map(at => at + 1) else 0
  in_turn = catalog.patterns[start..] + catalog.patterns[..start]
  in_turn.first_where(puzzle => saved_gallery.stars(puzzle) == 0)
}
