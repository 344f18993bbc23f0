// Any design can be set as a puzzle for a friend. Its id holds the board and the throws, as in
// "star_152-85_16-45". The picture comes from replaying those, so it can always be made.
import ./catalog
import ./flight { Bearing, Power, Throw }
import ./gallery { Design }
import ./game { Game }
import ./made
import ./puzzle { Puzzle }
import ./weave { Weave }

// This keeps a link short enough to send, and quick to open.
pub const max_throws = 200

pub fn id_for(design: Design) -> Text? {
  claim (result is none) == (design.throws.size > 200)

  // A challenge is on the very board that its design was woven on.
  claim if result is some(id) { id.cut('_').0 == design.puzzle_id.cut('_').0 }

  if design.throws.size > max_throws { return none }
  (board_id, _) = design.puzzle_id.cut('_')
  "{board_id}_{design.throws.map(throw => "{throw.bearing}-{throw.power}").join("_")}"
}

fn find_board(id: Str) -> Puzzle? { catalog.find(id) else made.find(id) }

// Finds a board, whether it's from the catalog or a player made it, or a challenge on one. A
// challenge's link is replayed, which can take a second. pictures.find_puzzle never does that.
pub fn find_by_replaying(id: Str) -> Puzzle? { puzzle_with(id, replay(id)) }

// The picture that a challenge's throws make. For the longest links, this can take a second.
pub fn replay(id: Str) -> Weave? {
  (board_id, written) = id.cut('_')
  base = try find_board(board_id)
  Weave.of(Game(base.board, throws: try parse_throws(try written)).thread)
}

// Finds the puzzle without a replay, given what one would make.
pub fn puzzle_with(id: Str, replayed: read Weave?) -> Puzzle? {
  claim if result is some(puzzle) {
    puzzle.id == id and find_board(id.cut('_').0)?.board == puzzle.board
  }

  (board_id, rest) = id.cut('_')
  base = try find_board(board_id)
  written = rest else return base
  solution = try parse_throws(written)
  picture = try replayed
  if picture.wraps.is_empty() or not picture.fits(base.board) { return none }
  tip = "Someone wove this in {solution.size.with_noun("throw")}. Can you match it?"
  Puzzle { ..base, id, name: "A Challenge", tip, picture, solution }
}

fn parse_throws(text: Str) -> List<Throw>? {
  var throws = List<Throw>()
  for pair in text.split('_') {
    if throws.size == max_throws { return none }
    (bearing, some(power)) = pair.cut('-') else return none
    throws.push(Throw {
      bearing: try Bearing.of(try bearing.to_int()),
      power: try Power.of(try power.to_int()),
    })
  }

  throws
}
